// The draft that's in the workshop. It's saved apart from the games, and knows nothing of them.
import router
import storage
import ./answer
import ./bench { Bench, Move }
import ./draft { Draft }
import ./grid { Spot }
import ./sketch { Sketch }
import ./tangle { Tangle }
import ./titles { Title }
import ./verdict

live store = storage.slot("draft", Sketch {}, on.outside_change: catch_up())
live saved = Draft.of(@store.value) else Draft()

pub var current = Bench(@saved)

live made = @current.made
pub live drawn = @made.drawn
pub live title = @made.title()
pub live box_fault = @current.box_fault()
pub live tangle = answer.of(@made)
pub live verdict = verdict.on(answer.of(@made))
pub live unsettled: List<Spot> = if @verdict is :unsettled(feet) { feet } else { [] }

// An address that names a seabed leads there, whatever else it says.
pub live is_open = router.query("workshop") is not none and router.query("seabed") is none

// After any event, a reload would lead to the draft that's on the page.
tested claim @saved == @made

// As in play, Undo's history is left behind.
task tidy_up {
  run while not @is_open

  finish_typing()
  @current = Bench(@saved)
}

// The box hears nothing of a reload, or of a visit to another site, from which Back may return.
task leave_with_the_page {
  loop {
    await Window.wait_for(["pagehide"])
    finish_typing()
    @current.reset_box()
  }
}

// A phone may drop a hidden tab without a word.
task save_when_hidden {
  loop {
    await Window.wait_for(["visibilitychange"])
    finish_typing()
  }
}

pub fn open() {
  if not @is_open { router.push("?workshop") }
}

// Returns false, and changes nothing, if the maker has to be asked first. That goes by the latest
// saved draft, and an agreement holds only for the one that this tab last saw.
pub fn start_from(solved: Tangle, title: Title?, is_agreed: Bool) -> Bool {
  given_up = if is_agreed { copy @made } else { none }
  @store.read_again()
  adopted =
    answer.as_draft(solved, title: title) else panic("an answer breaks the workshop's rules")
  make(:adopt(adopted, given_up))
  if @made != adopted { return false }
  open()
  true
}

pub fn make(move: Move) {
  before = copy @made

  // This tab may not have heard of another's edits. If it catches up now, the move is dropped,
  // since it was meant for the draft that the maker saw. So is the title that it would have set.
  @store.read_again()
  if @made != before {
    if @box_fault is none { @current.reset_box() }
    return
  }

  @current.make(move)
  if @made != before { @store.set(@drawn) }
}

pub fn type_title(text: Str) { @current.type_title(text) }

pub fn finish_typing() {
  if @current.typed is not none { make(:set_title) }
}

// A key that's held counts as one press, unless it's for Undo or Redo.
pub fn make_by_key(move: Move, key: KeyEvent) {
  if not key.repeat or move is :undo | :redo { make(move) }
}

fn catch_up() { @current.catch_up(@saved) }
