// Turns a draft into the seabed that a player would see and its answer, and an answer into a draft.
import ./draft { Draft }
import ./grid { Spot }
import ./judge
import ./seabed { Body, Crab, Mark, Seabed }
import ./sketch { Sketch, Stand }
import ./tangle { Tangle }

// What the maker drew is always an answer, though it may not be the only one.
pub fn of(made: Draft) -> Tangle {
  claim is_drawn_by(result, made.drawn) and judge.is_answer(result, result.seabed)

  var built = Tangle(hide_legs(made))
  for leg in made.drawn.legs {
    built.assign(leg.crab, leg.foot) catch _ { panic("a draft's leg was refused") }
  }

  for stand in reverse made.drawn.stands { built.move_rank(built.rank_of(stand.crab), 0) }
  built
}

// The tangle has just the sketch's grid, bodies, legs, rings and ranking.
pub spec fn is_drawn_by(attempt: Tangle, drawn: Sketch) -> Bool {
  attempt.seabed.size == drawn.size
    and attempt.legs == drawn.legs
    and attempt.ranking == drawn.stands.map(it => it.crab)
    and attempt.seabed.bodies.all(it => drawn.stands.has(Stand { crab: it.crab, at: it.at }))
    and every at: Spot {
      attempt.seabed.marks.any(it => it.at == at) == drawn.rings.has(at)
    }
}

// Everything is sorted, so that its order doesn't tell how it was drawn.
fn hide_legs(made: Draft) -> Seabed {
  drawn = made.drawn
  bodies = drawn.stands.map(stand => {
    reaches = drawn.legs.filter(leg => leg.crab == stand.crab).map(leg => leg.reach())
    Body { crab: stand.crab, at: stand.at, reaches: reaches.sorted() }
  })

  ground = Seabed.of(
    drawn.size,
    bodies.sorted_by(body => Int(body.crab)),
    drawn.legs.map(leg => leg.foot).sorted_by(foot => (foot.y, foot.x)),
    drawn.rings.sorted_by(at => (at.y, at.x)).map(at => Mark { at, top: tallest_at(drawn, at) }),
  )
  ground else panic("a draft isn't a seabed")
}

fn tallest_at(drawn: Sketch, at: Spot) -> Crab {
  over = drawn.legs.filter(leg => leg.passes(at)).map(leg => leg.crab)
  drawn.stands.first_where(it => over.has(it.crab))?.crab else panic("a ring has no crossing")
}

// Returns none if the tangle couldn't have been drawn in the workshop.
pub fn as_draft(solved: Tangle) -> Draft? {
  claim if result is some(made) { is_drawn_by(solved, made.drawn) }

  ground = solved.seabed
  stands = solved.ranking.map(crab => {
    Stand { crab, at: ground.body_of(crab)?.at else panic("a ranked crab has no body") }
  })

  Draft.of(Sketch {
    size: ground.size,
    stands,
    legs: solved.legs,
    rings: ground.marks.map(it => it.at),
  })
}
