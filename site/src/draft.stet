// A seabed that's being made, and the changes that its maker can ask for.
import unicode
import ./grid { Spot }
import ./seabed { Crab, Leg }
import ./sketch { Sketch, Stand, are_crossed }
import ./titles { Title }

pub type Draft { pub readonly drawn: Sketch }
  claim @drawn.is_lawful()

pub fn Draft.new() -> Draft {
  claim result.drawn == Sketch { size: 9, stands: [], legs: [], rings: [], title: "" }

  Draft { drawn: Sketch {} }
}

pub fn Draft.of(take drawn: Sketch) -> Draft? {
  claim (result is not none) == drawn.is_lawful()
  claim if result is some(it) { it.drawn == drawn }

  if drawn.fault() is none { Draft { drawn } } else { none }
}

pub fn Draft.title(self) -> Title? {
  claim (result else "") == @drawn.title

  Title.of(@drawn.title)
}

// Fails with the rule that the title would break.
pub fn Draft.retitle(edit self, typed: Str) {
  spec wanted = Sketch { ..old @drawn, title: unicode.trim(typed) }
  claim fails == not wanted.is_lawful()
  claim if fails { identical(self, old self) } else { @drawn == wanted }

  @redraw_as(retitled(@drawn, typed))
}

// What the text asks for, whether or not it fits.
pub fn retitled(before: Sketch, typed: Str) -> Sketch {
  Sketch { ..before, title: unicode.trim(typed) }
}

// Whether it takes the maker's agreement to put `other` in this draft's place. The order in which
// legs and rings were drawn makes no difference.
pub fn Draft.is_lost_to(self, other: Draft) -> Bool {
  (mine, theirs) = (@drawn, other.drawn)
  is_blank = mine.stands.is_empty() and mine.title == ""
  is_same = (mine.size, mine.stands, mine.title) == (theirs.size, theirs.stands, theirs.title)
    and have_same_items(mine.legs, theirs.legs)
    and have_same_items(mine.rings, theirs.rings)
  not is_blank and not is_same
}

fn have_same_items<T: Equal>(one: [T], other: [T]) -> Bool {
  one.all(it => other.has(it)) and other.all(it => one.has(it))
}

// An edit to the drawing, which is all of a draft but its title.
pub type Change =
  | stand(Stand)
  | remove(Crab)
  | stretch(Leg)
  | lift(foot: Spot)
  | add_ring(Spot)
  | remove_ring(Spot)
  | rank(Crab, place: Int)
  | resize(Int)

// Fails with the rule that the change would break.
pub fn Draft.apply(edit self, change: Change) {
  claim fails == not changed(old @drawn, change).is_lawful()
  claim if fails { identical(self, old self) } else { @drawn == changed(old @drawn, change) }

  @redraw_as(changed(@drawn, change))
}

fn Draft.redraw_as(edit self, take proposed: Sketch) {
  if proposed.fault() is some(fault) { fail fault }
  @drawn = proposed
}

// What the change asks for, whether or not that keeps the rules.
pub fn changed(before: Sketch, change: Change) -> Sketch {
  claim match change {
    :stand(it) => result == Sketch { ..before, stands: before.stands + [it] }
    :remove(crab) => result.stands == before.stands.filter(it => it.crab != crab)
      and result.legs == before.legs.filter(it => it.crab != crab)
    :stretch(leg) => result == Sketch { ..before, legs: before.legs + [leg] }
    :lift(foot) =>
      result.stands == before.stands and result.legs == before.legs.filter(it => it.foot != foot)
    :add_ring(at) => result == Sketch { ..before, rings: before.rings + [at] }
    :remove_ring(at) => result == Sketch { ..before, rings: before.rings.filter(it => it != at) }
    :rank(_, _) => is_permutation(result.stands, before.stands)
      and result == Sketch { ..before, stands: result.stands }
    :resize(size) => result == Sketch { ..before, size }
  }

  claim result.title == before.title

  // A ring goes when its crossing does, and not before.
  claim if change is :remove(_) | :lift(_) {
    result.size == before.size and every at: Spot {
      result.rings.has(at) == (before.rings.has(at) and are_crossed(result.legs, at))
    }
  }

  claim if change is :rank(crab, place) and 0 <= place < before.stands.size {
    if before.stands.find_where(it => it.crab == crab) is some(from) {
      result.stands[place].crab == crab
        and result.stands.without(place) == before.stands.without(from)
    }
  }

  var after = copy before
  match change {
    :stand(stand) => after.stands.push(stand)
    :remove(crab) => {
      after.stands.retain(it => it.crab != crab)
      after.legs.retain(it => it.crab != crab)
    }
    :stretch(leg) => after.legs.push(leg)
    :lift(foot) => after.legs.retain(it => it.foot != foot)
    :add_ring(at) => after.rings.push(at)
    :remove_ring(at) => after.rings.retain(it => it != at)
    :rank(crab, place) => rank(edit after.stands, crab, place)
    :resize(size) => after.size = size
  }

  if change is :remove(_) | :lift(_) {
    after.rings = before.rings.filter(ring => after.has_crossing(ring))
  }

  after
}

fn rank(edit stands: List<Stand>, crab: Crab, place: Int) {
  from = stands.find_where(it => it.crab == crab) else return
  if place < 0 or place >= stands.size { return }
  stand = stands.remove(from)
  stands.insert(place, stand)
}
