// Why a tangle's legs can all be placed again, in the order that it has them.
part of progress

spec fn can_come_next(leg: Leg, attempt: Tangle) -> Bool {
  attempt.allows(leg.crab, leg.foot)
    and attempt.seabed.body_of(leg.crab)?.at == leg.hip
    and attempt.legs.filter(it => it.foot != leg.foot) == attempt.legs
}

proof fn next_leg_fits(attempt: Tangle, was: Tangle, done: Int) {
  require attempt.seabed == was.seabed, 0 <= done < was.legs.size, attempt.legs == was.legs[..done]
  claim can_come_next(was.legs[done], attempt)

  leg = was.legs[done]
  prove was.legs == attempt.legs + [leg] + was.legs[done + 1..]
  prove tangle.count_legs(attempt.legs, leg.crab, leg.reach())
    < tangle.count_legs(was.legs, leg.crab, leg.reach())
  prove every it in attempt.legs { it.foot != leg.foot }
}
