// The draft that's in the workshop. It's saved apart from the games, and knows nothing of them.
import router
import storage
import ./answer
import ./bench { Bench, Move }
import ./draft { Draft }
import ./grid { Spot }
import ./sketch { Sketch }
import ./tangle { Tangle }
import ./titles { Title }
import ./verdict

live store = storage.slot("draft", Sketch {}, on.outside_change: catch_up())
live saved = Draft.of(@store.value) else Draft()

pub var current = Bench(@saved)

live made = @current.made
pub live drawn = @made.drawn
pub live title = @made.title()
pub live tangle = answer.of(@made)
pub live fairness = verdict.on(answer.of(@made))
pub live unsettled: List<Spot> = if @fairness is :unsettled(feet) { feet } else { [] }

// An address that names a seabed leads there, whatever else it says.
pub live is_open = router.query("workshop") is not none and router.query("seabed") is none

// After any event, a reload would lead to the draft that's on the page.
tested claim @saved == @made

// As in play, Undo's history is left behind.
task tidy_up {
  run while not @is_open

  @current = Bench(@saved)
}

pub fn open() {
  if not @is_open { router.push("?workshop") }
}

// Unlike a move, this doesn't depend on the draft that the tab last saw, so it's never dropped.
pub fn start_from(solved: Tangle, given: Title?) {
  @store.read_again()
  adopted = answer.as_draft(solved, title: given)
  make(:adopt(adopted else panic("an answer breaks the workshop's rules"), none))
  open()
}

pub fn make(move: Move) {
  before = copy @made

  // This tab may not have heard of another's edits. If it catches up now, the move is dropped,
  // since it was meant for the draft that the maker saw.
  @store.read_again()
  if @made != before { return }

  @current.make(move)
  if @made != before { @store.set(@drawn) }
}

// A key that's held counts as one press, unless it's for Undo or Redo.
pub fn make_by_key(move: Move, key: KeyEvent) {
  if not key.repeat or move is :undo | :redo { make(move) }
}

// If another tab has edited the draft, Undo here would erase its edits, so the history goes.
fn catch_up() {
  if @saved != @made { @current = Bench(@saved) }
}
