// The game that's on the page. The address says which seabed it's played on.
import router
import storage
import worker
import widgets/toasts
import ./circles
import ./generator
import ./judge
import ./link
import ./place { Depth, Place }
import ./play { Move, Play }
import ./progress { Progress }
import ./seabed { Seabed }
import ./tangle { Tangle }
import ./titles { Title }
import ./tour
import ./workshop

// The style sheets have the same query.
const phone_layout = "(max-width: 50rem), (max-width: 64rem) and (orientation: portrait)"

pub var here = Place.level(1)
pub var title: Title? = none
pub var is_loading = true  // It stays true while the workshop is open, so that no move is made.
pub var shows_finale = false
pub var holds_still = false  // The page mustn't scroll, since a finger is on the tools.
pub var current = Play(Tangle(tour.levels[0].seabed))

pub live attempt = @current.attempt
pub live is_solved = judge.is_solved(@attempt)
live crossings = judge.crossings(@attempt.legs, @attempt.seabed.rings)
pub live found_circles = circles.find_all(@crossings)

live store = storage.slot("progress", Progress(), on.outside_change: catch_up())
pub live saved = @store.value

live linked_id = router.query("seabed")

// After any event, a reload or Back would lead to the seabed, title and tangle on the page.
tested claim @is_loading or place.parse_link(@linked_id else "") == (@here, @title)
tested claim @is_loading or @saved.restore(@here, @attempt.seabed) == @attempt

task follow_address {
  restart on @linked_id, workshop.is_open

  (@is_loading, @shows_finale, @holds_still) = (true, false, false)
  if workshop.is_open { return }
  (@here, @title) = place.parse_link(@linked_id else "") else return begin_at_first_unsolved()
  ground = await load(@here) else return begin_at_first_unsolved()
  @current = Play(@saved.restore(@here, ground))
  if @saved.has_other_title(@here, @title) { retitle(@here, @title) }
  @is_loading = false
}

fn begin_at_first_unsolved() {
  if @linked_id is not none {
    toasts.show("That link doesn't lead to a seabed, so here's another.")
  }

  // The first unsolved seabed changes with play, so the address has to say which this one is.
  router.replace(address_of(@saved.first_unsolved() else :level(1)))
}

fn load(wanted: Place) -> Seabed? {
  match wanted {
    :level(number) => tour.levels[number - 1].seabed
    :wild(depth, seed) => {
      // Generating can take a second, so it's done on this thread only if no worker will start.
      made = await worker.run(() => generator.generate(depth.recipe, seed))
      made else generator.generate(depth.recipe, seed)
    }
    :homemade(code) => link.open(code)
  }
}

pub fn address_of(wanted: Place, title: Title? = none) -> Href { "?seabed={wanted.link_id(title)}" }

pub fn go_to(wanted: Place, title: Title? = none) { router.push(address_of(wanted, title: title)) }

pub fn go_wild(depth: Depth) { go_to(:wild(depth, u32(Random.below(1_000_000)))) }

pub fn go_on() {
  match @here {
    :level(number) if number < tour.levels.size => go_to(:level(number + 1))
    :level(_) | :homemade(_) => go_wild(:reef)
    :wild(depth, _) => go_wild(depth)
  }
}

pub fn make(move: Move) {
  if @is_loading { return }
  @holds_still = false
  before = copy @attempt

  // This tab may not have heard of another's moves. If it catches up now, the move is dropped,
  // since it was meant for the tangle that the player saw.
  @store.read_again()
  if @attempt != before { return }

  @current.make(move)
  if @attempt == before { return }
  @shows_finale = @is_solved
  save(@here, @attempt, @title)
}

// A key that's held counts as one press, unless it's for Undo or Redo. Stet sees to that for a
// <button>, and every other key's move comes through here.
pub fn make_by_key(move: Move, key: KeyEvent) {
  if not key.repeat or move is :undo | :redo { make(move) }
}

// If a phone scrolled to the walk, the next tap would land on something else.
pub fn make_by_tool(move: Move) {
  make(move)
  @holds_still = Window.matches_media(phone_layout)
}

pub fn toggle_finale() {
  (@shows_finale, @holds_still) = (@is_solved and not @shows_finale, false)
}

fn save(at: Place, take latest: Tangle, take title: Title?) {
  @store.change(it => it.record(at, latest, title: title))
}

fn retitle(at: Place, take title: Title?) { @store.change(it => it.retitle(at, title)) }

// If another tab has played on this seabed, Undo here would erase its moves, so the history goes.
fn catch_up() {
  latest = @saved.restore(@here, @attempt.seabed)
  if latest != @attempt { (@current, @shows_finale) = (Play(latest), false) }
}
