// The keyboard's shortcuts.
import widgets/shortcuts { Command }
import ./play { Move }
import ./seabed { Crab }

// A crab's key is its initial.
pub fn commands(crabs: [Crab]) -> List<Command<Move>> {
  crabs.map(crab => Command {
    id: Move.choose_crab(crab),
    label: "Choose {crab.label}",
    keys: crab.name[..1],
  })
    + [
      Command { id: Move.let_go, label: "Let go", keys: "escape" },
      Command { id: Move.hint, label: "Hint", keys: "h" },
      Command { id: Move.undo, label: "Undo", keys: "mod+z" },
      Command { id: Move.redo, label: "Redo", keys: "mod+shift+z" },
    ]
}
