// The game that's on the page. The address says which seabed it's played on.
import router
import storage
import worker
import widgets/toasts
import ./circles
import ./generator
import ./judge
import ./link
import ./phone
import ./place { Depth, Place }
import ./play { Move, Play }
import ./progress { Progress }
import ./seabed { Seabed }
import ./tangle { Tangle }
import ./titles { Title }
import ./tour
import ./workshop

pub var here = Place.level(1)
pub var title: Title? = none
pub var is_open = false  // The seabed that the address names is on the page, and takes moves.
pub var shows_finale = false
pub var holds_still = false  // The page mustn't scroll, since a finger is on the tools.
pub var current = Play(Tangle(tour.levels[0].seabed))

pub live attempt = @current.attempt
pub live is_solved = judge.is_solved(@attempt)
live crossings = judge.crossings(@attempt.legs, @attempt.seabed.rings)
pub live found_circles = circles.find_all(@crossings)

live store = storage.slot("progress", Progress(), on.outside_change: catch_up())
pub live saved = @store.value

live linked_id = router.query("seabed")

// After any event, a reload or Back would lead to the seabed, title and tangle on the page.
tested claim not @is_open or place.parse_link(@linked_id else "") == (@here, @title)
tested claim not @is_open or @saved.restore(@here, @attempt.seabed) == @attempt

task follow_address {
  restart on @linked_id, workshop.is_open

  @is_open = false
  show(finale: false)
  if workshop.is_open { return }
  (@here, @title) = place.parse_link(@linked_id else "") else return begin_at_first_unsolved()
  ground = await load(@here) else return begin_at_first_unsolved()
  @current = Play(@saved.restore(@here, ground))
  if @saved.has_other_title(@here, @title) { retitle(@here, @title) }
  @is_open = true
}

fn begin_at_first_unsolved() {
  if @linked_id is not none {
    toasts.show("That link doesn't lead to a seabed, so here's another.")
  }

  // The first unsolved seabed changes with play, so the address has to say which this one is.
  router.replace(address_of(@saved.first_unsolved() else :level(1)))
}

fn load(wanted: Place) -> Seabed? {
  match wanted {
    :level(number) => tour.levels[number - 1].seabed
    :wild(depth, seed) => {
      // Generating can take a second, so it's done on this thread only if no worker will start.
      made = await worker.run(() => generator.generate(depth.recipe, seed))
      made else generator.generate(depth.recipe, seed)
    }
    :homemade(code) => link.open(code)
  }
}

pub fn address_of(wanted: Place, title: Title? = none) -> Href { "?seabed={wanted.link_id(title)}" }

pub fn go_to(wanted: Place, title: Title? = none) { router.push(address_of(wanted, title: title)) }

pub fn go_wild(depth: Depth) { go_to(:wild(depth, u32(Random.below(1_000_000)))) }

pub fn go_on() {
  match @here {
    :level(number) if number < tour.levels.size => go_to(:level(number + 1))
    :level(_) | :homemade(_) => go_wild(:reef)
    :wild(depth, _) => go_wild(depth)
  }
}

// `is_by_tool` is for the buttons Hint, Undo and Redo.
pub fn make(move: Move, is_by_tool: Bool = false) {
  if not @is_open { return }
  has_changed = play_and_save(move)
  show(finale: if has_changed { @is_solved } else { @shows_finale }, is_by_tool: is_by_tool)
}

pub fn toggle_finale() { show(finale: @is_solved and not @shows_finale) }

// All that the player does ends here. If a phone scrolled to the walk after a tap on a tool, the
// next tap would land on something else.
fn show(finale: Bool, is_by_tool: Bool = false) {
  @shows_finale = finale
  @holds_still = is_by_tool and phone.is_laid_out()
}

// Returns whether the move changed the tangle.
fn play_and_save(move: Move) -> Bool {
  before = copy @attempt

  // This tab may not have heard of another's moves. If it catches up now, the move is dropped,
  // since it was meant for the tangle that the player saw.
  @store.read_again()
  if @attempt != before { return false }

  @current.make(move)
  if @attempt == before { return false }
  save(@here, @attempt, @title)
  true
}

fn save(at: Place, take latest: Tangle, take title: Title?) {
  @store.change(it => it.record(at, latest, title: title))
}

fn retitle(at: Place, take title: Title?) { @store.change(it => it.retitle(at, title)) }

// If another tab has played on this seabed, Undo here would erase its moves, so the history goes.
fn catch_up() {
  latest = @saved.restore(@here, @attempt.seabed)
  if latest != @attempt { (@current, @shows_finale) = (Play(latest), false) }
}
