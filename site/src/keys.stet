// The keyboard's shortcuts, and what a key does when it's held.
import widgets/shortcuts { Command, Listener }
import ./bench
import ./play { Move }
import ./seabed { Crab }

const undo_keys = "mod+z"
const redo_keys = "mod+shift+z"

// A key that's held counts as one press. Stet sees to that for a <button>, and every other key asks
// here.
pub fn counts(key: KeyEvent) -> Bool { not key.repeat }

// The move that a shortcut asks for. Only those for Undo and Redo repeat.
pub fn move_for<T: Copy + Equal>(
  edit listener: Listener,
  key: KeyEvent,
  offered: [Command<T>],
) -> T? {
  move = try listener.press(key, offered)
  repeats = offered.any(it => it.id == move and (it.keys == undo_keys or it.keys == redo_keys))
  if repeats or counts(key) { move } else { none }
}

// A crab's key is its initial.
pub fn commands(crabs: [Crab]) -> List<Command<Move>> {
  crabs.map(crab => Command {
    id: Move.choose_crab(crab),
    label: "Choose {crab.label}",
    keys: crab.name[..1],
  })
    + [
      Command { id: Move.let_go, label: "Let go", keys: "escape" },
      Command { id: Move.hint, label: "Hint", keys: "h" },
      Command { id: Move.undo, label: "Undo", keys: undo_keys },
      Command { id: Move.redo, label: "Redo", keys: redo_keys },
    ]
}

// R is Rose's, so the ring has the letter that looks like it.
pub fn workshop_commands() -> List<Command<bench.Move>> {
  Crab.all.map(crab => Command {
    id: bench.Move.choose(:crab(crab)),
    label: "Choose {crab.label}",
    keys: crab.name[..1],
  })
    + [
      Command { id: bench.Move.choose(:ring), label: "Choose Ring", keys: "o" },
      Command { id: bench.Move.choose(:nothing), label: "Let go", keys: "escape" },
      Command { id: bench.Move.undo, label: "Undo", keys: undo_keys },
      Command { id: bench.Move.redo, label: "Redo", keys: redo_keys },
    ]
}
