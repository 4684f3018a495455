// The draft that's in the workshop. It's saved apart from the games, and knows nothing of them.
import router
import storage
import ./answer
import ./bench { Bench, Move }
import ./draft { Draft }
import ./grid { Spot }
import ./sketch { Sketch }
import ./tangle { Tangle }
import ./titles { Title }
import ./typing { Occasion }
import ./verdict

live store = storage.slot("draft", Sketch {}, on.outside_change: catch_up())
live saved = Draft.of(@store.value) else Draft()

pub var current = Bench(@saved)

live made = @current.made
pub live drawn = @made.drawn
pub live title = @made.title()
pub live box_text = @current.box.shown(@made)
pub live box_fault = @current.box.fault(@made)
pub live box_title = @current.box.title(@made)
pub live tangle = answer.of(@made)
pub live verdict = verdict.on(answer.of(@made))
pub live unsettled: List<Spot> = if @verdict is :unsettled(feet) { feet } else { [] }

// An address that names a seabed leads there, whatever else it says.
pub live is_open = router.query("workshop") is not none and router.query("seabed") is none

// After any event, a reload would lead to the draft that's on the page.
tested claim @saved == @made

// As in play, Undo's history is left behind.
task leave {
  run while not @is_open

  settle_box(:fresh_start)
  @current = Bench(@saved)
}

pub fn open() {
  if not @is_open { router.push("?workshop") }
}

// Returns false, and changes nothing, if the maker has to be asked first. That goes by the latest
// saved draft, and an agreement holds only for the one that this tab last saw.
pub fn start_from(solved: Tangle, title: Title?, is_agreed: Bool) -> Bool {
  given_up = if is_agreed { copy @made } else { none }
  @store.read_again()
  adopted =
    answer.as_draft(solved, title: title) else panic("an answer breaks the workshop's rules")
  if not @current.adopt(adopted, given_up) { return false }
  save()
  open()
  true
}

// A move that was meant for a draft that has since changed is dropped.
pub fn make(move: Move) {
  if catch_up_if_behind() { return }
  @current.make(move)
  save()
}

pub fn type_title(text: Str) { @current.type_title(text) }

pub fn settle_box(occasion: Occasion) {
  if @current.box.text is none { return }
  _ = catch_up_if_behind()
  @current.settle_box(occasion)
  save()
}

// This tab may not have heard of another's edits. Returns true if it only finds out now.
fn catch_up_if_behind() -> Bool {
  before = copy @made
  @store.read_again()
  if @made == before { return false }
  @current.settle_box(:missed_edit)
  true
}

fn catch_up() { @current.catch_up(@saved) }

fn save() {
  if @made != @saved { @store.set(@drawn) }
}
