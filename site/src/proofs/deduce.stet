// Why the solver's reasoning is sound.
part of deduce

proof fn open_legs_are_enough(open: [Leg], attempt: Tangle) {
  require every leg: Leg { open.has(leg) == is_open(leg, attempt) }
  claim are_enough(open, attempt)

  prove every answer: Tangle, leg: Leg {
    if completes(answer, attempt) and answer.legs.has(leg) and not attempt.legs.has(leg) {
      open.has(leg)
    }
  } by {
    missing_leg_is_open(leg, attempt, answer)
  }
}

// The answer gives the foot to nobody else, and the crab no more legs than it lists.
proof fn missing_leg_is_open(leg: Leg, attempt: Tangle, answer: Tangle) {
  require completes(answer, attempt), answer.legs.has(leg), not attempt.legs.has(leg)
  claim is_open(leg, attempt)

  placed = attempt.legs.filter(it => it.crab == leg.crab and it.reach() == leg.reach())
  all = answer.legs.filter(it => it.crab == leg.crab and it.reach() == leg.reach())
  prove placed.all_distinct(it => it)
  pigeonhole(placed + [leg], it => it, all)
  prove count_legs(attempt.legs, leg.crab, leg.reach())
    < count_legs(answer.legs, leg.crab, leg.reach())
}

// If a need has no more options than it wants legs, the answer has every one of them.
proof fn all_options_are_taken(need: Need, options: [Leg], attempt: Tangle, answer: Tangle) {
  require completes(answer, attempt), need.arises_on(attempt.seabed)
  require every leg in answer.legs {
    if need.is_met_by(leg) { attempt.legs.has(leg) or options.has(leg) }
  }

  require options.size == need.legs_wanted(attempt)
  claim every leg in options { answer.legs.has(leg) }

  if need is :reach(crab, steps) {
    placed = attempt.legs.filter(it => it.crab == crab and it.reach() == steps)
    all = answer.legs.filter(it => it.crab == crab and it.reach() == steps)

    // The answer's legs of this reach are all among these, and are just as many.
    prove all.size == placed.size + options.size
    pigeonhole(all, it => it, options + placed)
  }
}

// Nobody who's left can be over the answer's next crab, so it's the one that nobody covers.
proof fn comes_next(
  tallest: Crab,
  place: Int,
  ours: [Crab],
  answer: [Crab],
  crossings: [Crossing],
) {
  require is_permutation(ours, answer), ours.all_distinct(it => it), answer.all_distinct(it => it)
  require 0 <= place < ours.size,
    ours.size == answer.size,
    every i in 0..place { ours[i] == answer[i] }
  require judge.fits(answer, crossings)
  require every crab in ours[place..] {
    crab == tallest or is_covered(crab, ours[place..], crossings)
  }

  claim answer[place] == tallest
}

// Once every foot is owned, an answer has no room for another leg.
proof fn nothing_is_left(solved: Tangle, answer: Tangle) {
  require is_answer(solved, solved.seabed), completes(answer, solved)
  require is_ranked_down_to(solved.ranking.size, solved)
  claim judge.are_alike(answer, solved)

  prove every leg in answer.legs { solved.legs.has(leg) }
}
