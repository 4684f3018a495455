// What's kept between visits.
import json { Json }
import ./grid { Spot }
import ./judge
import ./place { Place }
import ./seabed { Crab, Seabed }
import ./tangle { Tangle }
import ./tour

data SavedLeg { crab: Crab, foot: Spot }

// `was_solved` stays true if the player starts the seabed over.
data SavedTangle { legs: List<SavedLeg>, ranking: List<Crab>, was_solved: Bool }

// The keys are the ids of places.
pub type Progress { seabeds: Map<Text, SavedTangle> = Map() }
pub Progress is Json

pub fn Progress.new() -> Progress { Progress {} }

pub fn Progress.was_solved(self, at: Place) -> Bool { @seabeds.get(at.id())?.was_solved else false }

pub fn Progress.first_unsolved(self) -> Place? {
  for number in 1..=tour.levels.size {
    if not @was_solved(:level(number)) { return :level(number) }
  }

  none
}

pub fn Progress.record(edit self, at: Place, attempt: Tangle) {
  @seabeds[at.id()] = SavedTangle {
    legs: attempt.legs.map(leg => SavedLeg { crab: leg.crab, foot: leg.foot }),
    ranking: attempt.ranking,
    was_solved: @was_solved(at) or judge.is_solved(attempt),
  }
}

// What was saved is played again as moves, so anything in it that breaks a rule is left out.
pub fn Progress.restore(self, at: Place, ground: Seabed) -> Tangle {
  var attempt = Tangle(ground)
  saved = @seabeds.get(at.id()) else return attempt
  for leg in saved.legs {
    attempt.assign(leg.crab, leg.foot) catch _ { continue }
  }

  for crab in reverse saved.ranking {
    if attempt.ranking.find(crab) is some(from) { attempt.move_rank(from, 0) }
  }

  attempt
}
