// What's kept between visits.
import json { Json }
import ./grid { Spot }
import ./judge
import ./place { LevelNumber, Place }
import ./seabed { Crab, Leg, Seabed }
import ./tangle { Tangle }
import ./tour

part proofs/progress

data SavedLeg { crab: Crab, foot: Spot }

// `was_solved` stays true if the player starts the seabed over.
data SavedTangle { legs: List<SavedLeg>, ranking: List<Crab>, was_solved: Bool }

// The keys are the ids of places.
pub type Progress { seabeds: Map<Text, SavedTangle> = Map() }
pub Progress is Json

pub fn Progress.new() -> Progress {
  claim every at: Place { not result.was_solved(at) and result.saved_at(at) is none }

  Progress {}
}

pub fn Progress.was_solved(self, at: Place) -> Bool { @seabeds.get(at.id())?.was_solved else false }

spec fn Progress.saved_at(self, at: Place) -> SavedTangle? { @seabeds.get(at.id()) }

// `record` makes this true, and then `restore` gives back that very tangle.
spec fn Progress.holds(self, at: Place, attempt: Tangle) -> Bool {
  @saved_at(at) is some(saved)
    and saved.ranking == attempt.ranking
    and are_saved_as(attempt.legs, saved.legs)
}

spec fn are_saved_as(legs: [Leg], saved: [SavedLeg]) -> Bool {
  saved.size == legs.size
    and every i, leg in legs { saved[i].crab == leg.crab and saved[i].foot == leg.foot }
}

pub fn Progress.first_unsolved(self) -> Place? {
  claim every number: LevelNumber {
    if not @was_solved(:level(number)) { result is some(:level(first)) and first <= number }
  }

  claim if result is some(at) { at is :level(_) and not @was_solved(at) }

  for number in 1..=tour.levels.size {
    if not @was_solved(:level(number)) { return :level(number) }
  }

  none
}

pub fn Progress.record(edit self, at: Place, attempt: Tangle) {
  claim @holds(at, attempt)
  claim @was_solved(at) == ((old self).was_solved(at) or judge.is_answer(attempt, attempt.seabed))
  claim every other: Place {
    other == at or @saved_at(other) == (old self).saved_at(other)
  } by {
    place.ids_differ(other, at)
  }

  @seabeds[at.id()] = SavedTangle {
    legs: attempt.legs.map(leg => SavedLeg { crab: leg.crab, foot: leg.foot }),
    ranking: attempt.ranking,
    was_solved: @was_solved(at) or judge.is_solved(attempt),
  }
}

// What was saved is played again as moves, so anything in it that breaks a rule is left out.
pub fn Progress.restore(self, at: Place, ground: Seabed) -> Tangle {
  claim result.seabed == ground
  claim every was: Tangle {
    if was.seabed == ground and @holds(at, was) { result == was }
  }

  claim if @saved_at(at) is none { result == Tangle(ground) }

  var attempt = Tangle(ground)
  saved = @seabeds.get(at.id()) else return attempt
  replay_legs(edit attempt, saved.legs)
  replay_ranking(edit attempt, saved.ranking)
  attempt
}

fn replay_legs(edit attempt: Tangle, legs: [SavedLeg]) {
  spec ground = old attempt.seabed
  proved require attempt.legs.is_empty()
  claim attempt.seabed == ground
  claim every was: Tangle {
    if was.seabed == ground and are_saved_as(was.legs, legs) { attempt.legs == was.legs }
  }

  for done, leg in legs {
    invariant every was: Tangle {
      if was.seabed == ground and are_saved_as(was.legs, legs) { attempt.legs == was.legs[..done] }
    }

    prove every was: Tangle {
      if was.seabed == ground and are_saved_as(was.legs, legs) {
        can_come_next(was.legs[done], attempt)
      }
    } by {
      next_leg_fits(attempt, was, done)
    }

    attempt.assign(leg.crab, leg.foot) catch _ { continue }
  }
}

fn replay_ranking(edit attempt: Tangle, ranking: [Crab]) {
  spec is_whole = is_permutation(ranking, (old attempt).seabed.crabs())
  claim attempt.seabed == old attempt.seabed and attempt.legs == old attempt.legs
  claim if is_whole { attempt.ranking == ranking }

  prove if is_whole {
    ranking.all_distinct(it => it) and ranking.size == attempt.ranking.size
  }

  for left, crab in reverse ranking {
    invariant if is_whole {
      every i in left..ranking.size { attempt.ranking.get(i - left) == ranking[i] }
    }

    if attempt.ranking.find(crab) is some(from) { attempt.move_rank(from, 0) }
  }
}
