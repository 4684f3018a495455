// Picks the most useful thing to tell a player who's stuck.
import ./deduce { Step }
import ./judge { Crossing }
import ./seabed { Leg }
import ./tangle { Tangle }

pub type Hint = lift(Leg) | place(Step) | raise(Crossing)

// What the hint says is so in every answer to the seabed, and isn't yet so in the attempt.
pub spec fn Hint.is_true_of(self, attempt: Tangle) -> Bool {
  not @is_heeded_by(attempt) and @can_be_followed(attempt) and every answer: Tangle {
    if judge.is_answer(answer, attempt.seabed) { @is_heeded_by(answer) }
  }
}

pub spec fn Hint.is_heeded_by(self, attempt: Tangle) -> Bool {
  match self {
    :lift(leg) => not attempt.legs.any(it => it.crab == leg.crab and it.foot == leg.foot)
    :place(step) => attempt.legs.has(step.leg)
    :raise(it) => judge.is_taller(attempt.ranking, it.over, it.under)
  }
}

// Only the leg that the hint names has changed, or only the place of the crab that it raises.
pub spec fn Hint.is_only_change(self, after: Tangle, before: Tangle) -> Bool {
  match self {
    :lift(leg) => after.ranking == before.ranking
      and after.legs == before.legs.filter(it => it.foot != leg.foot)
    :place(step) => after.ranking == before.ranking and after.legs == before.legs + [step.leg]
    :raise(it) => after.legs == before.legs
      and after.ranking.without(after.rank_of(it.over))
        == before.ranking.without(before.rank_of(it.over))
  }
}

spec fn Hint.can_be_followed(self, attempt: Tangle) -> Bool {
  match self {
    :lift(leg) => attempt.legs.has(leg)
    :place(step) => step.is_sound(attempt)
    :raise(it) => judge.is_taller(attempt.ranking, it.under, it.over)
  }
}

// A wrong leg comes first, since any reasoning from it would be wrong too.
pub fn find(attempt: Tangle) -> Hint? {
  claim if result is some(hint) { hint.is_true_of(attempt) }

  answer = (try deduce.solve(attempt.seabed)).solved
  if attempt.legs.first_where(leg => not answer.legs.has(leg)) is some(leg) { return :lift(leg) }

  // No leg is wrong, so a step that's forced from here is in every answer.
  prove every it: Tangle {
    if judge.is_answer(it, attempt.seabed) { judge.completes(it, attempt) }
  }

  if deduce.next_step(attempt) is some(step) { return :place(step) }

  crossings = judge.crossings(attempt.legs, attempt.seabed.rings)
  proof judge.answer_fits_crossings(answer, attempt.legs, crossings)
  prove every it in crossings {
    it.over != it.under and attempt.ranking.has(it.over) and attempt.ranking.has(it.under)
  }

  // Working from the bottom up, no crab that has been raised needs raising again.
  broken = crossings.filter(it => not judge.is_taller(attempt.ranking, it.over, it.under))
  :raise(try broken.max_by(it => (answer.rank_of(it.over), -answer.rank_of(it.under))))
}

pub fn Hint.leg(self) -> Leg? {
  match self {
    :lift(leg) => leg
    :place(step) => step.leg
    :raise(_) => none
  }
}

pub fn Hint.follow(self, edit attempt: Tangle) {
  proved require @is_true_of(attempt)
  claim @is_heeded_by(attempt) and attempt.seabed == old attempt.seabed
  claim @is_only_change(attempt, old attempt)

  match self {
    :lift(leg) => attempt.release(leg.foot)
    :place(step) => attempt.assign(step.leg.crab, step.leg.foot) catch _ {
      panic("the hint is out of date")
    }
    :raise(it) => attempt.move_rank(attempt.rank_of(it.over), attempt.rank_of(it.under))
  }
}
