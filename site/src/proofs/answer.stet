// Why what the maker draws is an answer to its own seabed.
part of answer

// Placing a draft's next leg takes no foot from an earlier one, and gives just that leg.
proof fn leg_is_new(drawn: Sketch, ground: Seabed, done: Int) {
  require drawn.is_lawful(), is_seen_of(ground, drawn), 0 <= done < drawn.legs.size
  claim drawn.legs[..done].filter(it => it.foot != drawn.legs[done].foot) == drawn.legs[..done]
  claim ground.body_of(drawn.legs[done].crab)?.at == drawn.legs[done].hip

  leg = drawn.legs[done]
  prove drawn.stands.has(Stand { crab: leg.crab, at: leg.hip })
  prove ground.crabs().has(leg.crab)
}

proof fn drawing_is_an_answer(built: Tangle, drawn: Sketch) {
  require drawn.is_lawful(), is_seen_of(built.seabed, drawn)
  require built.legs == drawn.legs, built.ranking == drawn.stands.map(it => it.crab)
  claim judge.is_answer(built, built.seabed)

  prove every ring in built.seabed.rings { is_crossed_from_above(ring, built) } by {
    ring_is_kept(ring, built, drawn)
  }
}

spec fn is_crossed_from_above(ring: Ring, built: Tangle) -> Bool {
  built.legs.any(leg => leg.goes_under(ring)) and every leg in built.legs {
    if leg.goes_under(ring) { judge.is_taller(built.ranking, ring.top, leg.crab) }
  }
}

proof fn ring_is_kept(ring: Ring, built: Tangle, drawn: Sketch) {
  require built.legs == drawn.legs, built.ranking == drawn.stands.map(it => it.crab)
  require sketch.are_crossed(drawn.legs, ring.at), is_on_top(ring.top, ring.at, drawn)
  claim is_crossed_from_above(ring, built)

  prove every leg in built.legs { built.ranking.has(leg.crab) }
}
