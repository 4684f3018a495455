// What's kept between visits.
import json { Json }
import ./grid { Spot }
import ./judge
import ./place { LevelNumber, Place }
import ./seabed { Crab, Leg, Seabed }
import ./tangle { Tangle }
import ./titles { Title }
import ./tour

part proofs/progress

const max_listed = 6

data SavedLeg { crab: Crab, foot: Spot }

// `was_solved` stays true if the player starts the seabed over. `recency` is highest for the game
// that changed last. It's a count and not a time, so that no clock can tie or reorder two games.
// `title` is the one under which the game was last opened or played.
data SavedTangle {
  legs: List<SavedLeg>,
  ranking: List<Crab>,
  was_solved: Bool,
  recency: Int = 0,
  title: Title? = none,
}

// The keys are the ids of places.
pub type Progress { seabeds: Map<Text, SavedTangle> = Map() }
pub Progress is Json

pub fn Progress.new() -> Progress {
  claim every at: Place { not result.was_solved(at) and result.saved_at(at) is none }

  Progress {}
}

pub fn Progress.was_solved(self, at: Place) -> Bool { @seabeds.get(at.id())?.was_solved else false }

spec fn Progress.saved_at(self, at: Place) -> SavedTangle? { @seabeds.get(at.id()) }

// `record` makes this true, and then `restore` gives back that very tangle.
spec fn Progress.holds(self, at: Place, attempt: Tangle) -> Bool {
  @saved_at(at) is some(saved)
    and saved.ranking == attempt.ranking
    and are_saved_as(attempt.legs, saved.legs)
}

spec fn are_saved_as(legs: [Leg], saved: [SavedLeg]) -> Bool {
  saved.size == legs.size
    and every i, leg in legs { saved[i].crab == leg.crab and saved[i].foot == leg.foot }
}

pub fn Progress.first_unsolved(self) -> Place? {
  claim every number: LevelNumber {
    if not @was_solved(:level(number)) { result is some(:level(first)) and first <= number }
  }

  claim if result is some(at) { at is :level(_) and not @was_solved(at) }

  for number in 1..=tour.levels.size {
    if not @was_solved(:level(number)) { return :level(number) }
  }

  none
}

pub data Unfinished { key at: Place, title: Title?, leg_count: Int, recency: Int }

spec fn Progress.is_unfinished(self, at: Place) -> Bool {
  (at is :wild(_, _) | :homemade(_))
    and @saved_at(at) is some(saved)
    and saved.legs.size >= 1
    and not saved.was_solved
}

spec fn Progress.recency_of(self, at: Place) -> Int { @saved_at(at)?.recency else 0 }

// The wild and homemade seabeds to offer again. This makes none of them, since one can take a
// second.
pub fn Progress.unfinished(self) -> List<Unfinished> {
  claim result.size <= 6 and result.all_distinct(it => it.at)
  claim every it in result {
    @is_unfinished(it.at) and @saved_at(it.at)?.legs.size == it.leg_count
  }

  claim every it in result { @saved_at(it.at) is some(saved) and saved.title == it.title }

  claim every later in 0..result.size {
    every earlier in 0..later {
      @recency_of(result[earlier].at) >= @recency_of(result[later].at)
    }
  }

  // A game is left out only for six that are at least as recent.
  claim every at: Place {
    if @is_unfinished(at) and not result.any(it => it.at == at) {
      result.size == 6 and every it in result { @recency_of(it.at) >= @recency_of(at) }
    }
  }

  var found = @seabeds.filter_map((id, saved) => as_unfinished(id, saved))
  prove found.all_distinct(it => it.at)
  found.sort_by(it => -it.recency)
  found.truncate(max_listed)
  found
}

fn as_unfinished(id: Str, saved: SavedTangle) -> Unfinished? {
  if saved.was_solved or saved.legs.is_empty() { return none }
  at = try place.parse(id)

  // "reef-05" reads as a place too, but isn't where that place's game is kept.
  if at is :level(_) or at.id() != id { return none }
  Unfinished { at, title: saved.title, leg_count: saved.legs.size, recency: saved.recency }
}

pub fn Progress.record(edit self, at: Place, attempt: Tangle, title: Title? = none) {
  claim @holds(at, attempt)
  claim @saved_at(at) is some(saved) and saved.title == title
  claim @was_solved(at) == ((old self).was_solved(at) or judge.is_answer(attempt, attempt.seabed))
  claim every other: Place {
    other == at or @saved_at(other) == (old self).saved_at(other)
  } by {
    place.ids_differ(other, at)
  }

  // This game is now the most recent.
  claim every other: Place { other == at or @recency_of(other) < @recency_of(at) } by {
    place.ids_differ(other, at)
  }

  latest = max(0, @seabeds.map((_, saved) => saved.recency).max() else 0)
  @seabeds[at.id()] = SavedTangle {
    legs: attempt.legs.map(leg => SavedLeg { crab: leg.crab, foot: leg.foot }),
    ranking: attempt.ranking,
    was_solved: @was_solved(at) or judge.is_solved(attempt),
    recency: latest + 1,
    title,
  }
}

pub fn Progress.has_other_title(self, at: Place, title: Title?) -> Bool {
  @seabeds.get(at.id()) is some(saved) and saved.title != title
}

// This changes nothing else about the game, so it keeps its place among the unfinished ones.
pub fn Progress.retitle(edit self, at: Place, title: Title?) {
  claim @saved_at(at) == (old self).saved_at(at).map(was => SavedTangle { ..was, title })
  claim every other: Place {
    other == at or @saved_at(other) == (old self).saved_at(other)
  } by {
    place.ids_differ(other, at)
  }

  if edit @seabeds.get(at.id()) is some(saved) { saved.title = title }
}

// What was saved is played again as moves, so anything in it that breaks a rule is left out.
pub fn Progress.restore(self, at: Place, ground: Seabed) -> Tangle {
  claim result.seabed == ground
  claim every was: Tangle {
    if was.seabed == ground and @holds(at, was) { result == was }
  }

  claim if @saved_at(at) is none { result == Tangle(ground) }

  var attempt = Tangle(ground)
  saved = @seabeds.get(at.id()) else return attempt
  replay_legs(edit attempt, saved.legs)
  attempt.rank_as(saved.ranking)
  attempt
}

fn replay_legs(edit attempt: Tangle, legs: [SavedLeg]) {
  spec ground = old attempt.seabed
  proved require attempt.legs.is_empty()
  claim attempt.seabed == ground
  claim every was: Tangle {
    if was.seabed == ground and are_saved_as(was.legs, legs) { attempt.legs == was.legs }
  }

  for done, leg in legs {
    invariant every was: Tangle {
      if was.seabed == ground and are_saved_as(was.legs, legs) { attempt.legs == was.legs[..done] }
    }

    prove every was: Tangle {
      if was.seabed == ground and are_saved_as(was.legs, legs) {
        can_come_next(was.legs[done], attempt)
      }
    } by {
      next_leg_fits(attempt, was, done)
    }

    attempt.assign(leg.crab, leg.foot) catch _ { continue }
  }
}
