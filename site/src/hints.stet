// Picks the most useful thing to tell a player who's stuck.
import ./deduce { Step }
import ./judge { Crossing }
import ./seabed { Leg }
import ./tangle { Tangle }

pub type Hint = lift(Leg) | place(Step) | raise(Crossing)

// A wrong leg comes first, since any reasoning from it would be wrong too.
pub fn find(attempt: Tangle) -> Hint? {
  answer = (try deduce.solve(attempt.seabed)).solved
  if attempt.legs.first_where(leg => not answer.legs.has(leg)) is some(leg) { return :lift(leg) }
  if deduce.next_step(attempt) is some(step) { return :place(step) }

  // Working from the bottom up, no crab that has been raised needs raising again.
  broken = judge.crossings(attempt.legs, attempt.seabed.marks)
    .filter(it => not judge.is_taller(attempt.ranking, it.over, it.under))
  :raise(try broken.max_by(it => (answer.rank_of(it.over), -answer.rank_of(it.under))))
}

pub fn Hint.leg(self) -> Leg? {
  match self {
    :lift(leg) => leg
    :place(step) => step.leg
    :raise(_) => none
  }
}

pub fn Hint.follow(self, edit attempt: Tangle) {
  match self {
    :lift(leg) => attempt.release(leg.foot)
    :place(step) => attempt.assign(step.leg.crab, step.leg.foot) catch _ {
      panic("the hint is out of date")
    }
    :raise(it) => attempt.move_rank(attempt.rank_of(it.over), attempt.rank_of(it.under))
  }
}
