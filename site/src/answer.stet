// Turns a draft into the seabed that a player would see and its answer, and an answer into a draft.
import ./draft { Draft }
import ./grid { Spot }
import ./judge
import ./seabed { Body, Crab, Ring, Seabed }
import ./sketch { Sketch, Stand }
import ./tangle { Tangle }
import ./titles { Title }

part proofs/answer

// What the maker drew is always an answer, though it may not be the only one.
pub fn of(made: Draft) -> Tangle {
  claim is_drawn_by(result, made.drawn) and judge.is_answer(result, result.seabed)

  drawn = made.drawn
  var built = Tangle(hide_legs(drawn) else panic("a draft isn't a seabed"))
  spec ground = built.seabed
  for done, leg in drawn.legs {
    // The legs so far are just the draft's first ones.
    invariant built.seabed == ground and built.legs == drawn.legs[..done]

    proof leg_is_new(drawn, ground, done)
    built.assign(leg.crab, leg.foot) catch _ { panic("a draft's leg was refused") }
  }

  ranking = drawn.stands.map(it => it.crab)
  built.rank_as(ranking)
  proof drawing_is_an_answer(built, drawn)
  built
}

// The tangle has just the sketch's grid, bodies, legs, rings and ranking.
pub spec fn is_drawn_by(attempt: Tangle, drawn: Sketch) -> Bool {
  attempt.seabed.size == drawn.size
    and attempt.legs == drawn.legs
    and attempt.ranking == drawn.stands.map(it => it.crab)
    and attempt.seabed.bodies.all(it => drawn.stands.has(Stand { crab: it.crab, at: it.at }))
    and every at: Spot {
      attempt.seabed.rings.any(it => it.at == at) == drawn.rings.has(at)
    }
}

// The seabed shows each crab with the reaches of its legs, each foot, and each ring in the color of
// the tallest crab there.
spec fn is_seen_of(ground: Seabed, drawn: Sketch) -> Bool {
  ground.size == drawn.size
    and is_permutation(drawn.stands.map(it => it.crab), ground.crabs())
    and (every body in ground.bodies { is_body_of(body, drawn) })
    and (every foot in ground.feet { drawn.legs.any(leg => leg.foot == foot) })
    and (every at: Spot { ground.rings.any(it => it.at == at) == drawn.rings.has(at) })
    and every ring in ground.rings { is_on_top(ring.top, ring.at, drawn) }
}

spec fn is_body_of(body: Body, drawn: Sketch) -> Bool {
  drawn.stands.has(Stand { crab: body.crab, at: body.at }) and every reach: Int {
    body.reaches.count_of(reach) == tangle.count_legs(drawn.legs, body.crab, reach)
  }
}

spec fn is_on_top(crab: Crab, at: Spot, drawn: Sketch) -> Bool {
  drawn.legs.any(leg => leg.crab == crab and leg.passes(at)) and any place, stand in drawn.stands {
    stand.crab == crab and every above in 0..place {
      not drawn.legs.any(leg => leg.crab == drawn.stands[above].crab and leg.passes(at))
    }
  }
}

// What a player sees of an answer, whether a maker or the generator drew it. Everything is sorted,
// so that its order gives nothing away. Returns none if that isn't a seabed.
pub fn hide_legs(drawn: Sketch) -> Seabed? {
  claim if result is some(ground) { is_seen_of(ground, drawn) }

  feet = drawn.legs.map(leg => leg.foot).sorted_by(foot => (foot.y, foot.x))
  Seabed.of(drawn.size, bodies_of(drawn), feet, rings_of(drawn))
}

fn bodies_of(drawn: Sketch) -> List<Body> {
  claim is_permutation(drawn.stands.map(it => it.crab), result.map(body => body.crab))
  claim every body in result { is_body_of(body, drawn) }

  bodies = drawn.stands.map(stand => body_for(stand, drawn))
  prove bodies.map(body => body.crab) == drawn.stands.map(it => it.crab)
  bodies.sorted_by(body => Int(body.crab))
}

fn rings_of(drawn: Sketch) -> List<Ring> {
  claim every at: Spot { result.any(it => it.at == at) == drawn.rings.has(at) }
  claim every ring in result { is_on_top(ring.top, ring.at, drawn) }

  drawn.rings.sorted_by(at => (at.y, at.x)).map(at => Ring { at, top: tallest_at(drawn, at) })
}

fn body_for(stand: Stand, drawn: Sketch) -> Body {
  claim result.crab == stand.crab and result.at == stand.at
  claim every reach: Int {
    result.reaches.count_of(reach) == tangle.count_legs(drawn.legs, stand.crab, reach)
  }

  reaches = drawn.legs.filter(leg => leg.crab == stand.crab).map(leg => leg.reach())
  Body { crab: stand.crab, at: stand.at, reaches: reaches.sorted() }
}

fn tallest_at(drawn: Sketch, at: Spot) -> Crab {
  claim is_on_top(result, at, drawn)

  over = drawn.legs.filter(leg => leg.passes(at)).map(leg => leg.crab)
  drawn.stands.first_where(it => over.has(it.crab))?.crab else panic("a ring has no crossing")
}

// Returns none if the tangle couldn't have been drawn in the workshop.
pub fn as_draft(solved: Tangle, title: Title? = none) -> Draft? {
  claim if result is some(made) { is_drawn_by(solved, made.drawn) }
  claim if result is some(made) { made.drawn.title == (title else "") }

  ground = solved.seabed
  stands = solved.ranking.map(crab => {
    Stand { crab, at: ground.body_of(crab)?.at else panic("a ranked crab has no body") }
  })

  Draft.of(Sketch {
    size: ground.size,
    stands,
    legs: solved.legs,
    rings: ground.rings.map(it => it.at),
    title: title else "",
  })
}
