// The keyboard's shortcuts.
import widgets/shortcuts { Command }
import ./bench
import ./play { Move }
import ./seabed { Crab }

// A crab's key is its initial.
pub fn commands(crabs: [Crab]) -> List<Command<Move>> {
  crabs.map(crab => Command {
    id: Move.choose_crab(crab),
    label: "Choose {crab.label}",
    keys: crab.name[..1],
  })
    + [
      Command { id: Move.let_go, label: "Let go", keys: "escape" },
      Command { id: Move.hint, label: "Hint", keys: "h" },
      Command { id: Move.undo, label: "Undo", keys: "mod+z" },
      Command { id: Move.redo, label: "Redo", keys: "mod+shift+z" },
    ]
}

// R is Rose's, so the ring has the letter that looks like it.
pub fn workshop_commands() -> List<Command<bench.Move>> {
  Crab.all.map(crab => Command {
    id: bench.Move.choose(:crab(crab)),
    label: "Choose {crab.label}",
    keys: crab.name[..1],
  })
    + [
      Command { id: bench.Move.choose(:ring), label: "Choose Ring", keys: "o" },
      Command { id: bench.Move.choose(:nothing), label: "Let go", keys: "escape" },
      Command { id: bench.Move.undo, label: "Undo", keys: "mod+z" },
      Command { id: bench.Move.redo, label: "Redo", keys: "mod+shift+z" },
    ]
}
