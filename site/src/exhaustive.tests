// A slow solver that tries everything, to check the one that reasons. It shares no rule with the
// page: it has its own geometry, and its own idea of what a ring asks for.
import ./grid { Spot }
import ./seabed { Body, Crab, Seabed }

data Stroke { crab: Crab, reach: Int, path: List<Spot> }

// Counts the ways to assign every foot and rank the crabs.
pub fn count_answers(ground: Seabed) -> Int {
  if ground.bodies.sum(body => body.reaches.size) != ground.feet.size { return 0 }
  choices = ground.feet.map(foot => ground.bodies.filter_map(body => stroke(ground, body, foot)))
  count_assignments(ground, choices.sorted_by(it => it.size), [])
}

fn stroke(ground: Seabed, body: Body, foot: Spot) -> Stroke? {
  (across, down) = (foot.x - body.at.x, foot.y - body.at.y)
  reach = try body.reaches.first_where(it => [0, it].has(across.abs()) and [0, it].has(down.abs()))
  path = List.filled_by(reach - 1, i => {
    Spot { x: body.at.x + across / reach * (i + 1), y: body.at.y + down / reach * (i + 1) }
  })

  if path.any(at => ground.feet.has(at) or ground.bodies.any(it => it.at == at)) { return none }
  Stroke { crab: body.crab, reach, path }
}

fn count_assignments(ground: Seabed, choices: [List<Stroke>], chosen: [Stroke]) -> Int {
  if choices.is_empty() { return count_if_rings_fit(ground, chosen) }
  choices[0].sum(next => {
    listed = ground.bodies.sum(
      body => body.reaches.count(it => body.crab == next.crab and it == next.reach)
    )
    used = chosen.count(it => it.crab == next.crab and it.reach == next.reach)
    if used < listed { count_assignments(ground, choices[1..], chosen + [next]) } else { 0 }
  })
}

fn count_if_rings_fit(ground: Seabed, strokes: [Stroke]) -> Int {
  var pairs = List<(Crab, Crab)>()
  for ring in ground.rings {
    here = strokes.filter(it => it.path.has(ring.at)).map(it => it.crab)
    if here.size < 2 or not here.has(ring.top) { return 0 }
    pairs.extend(here.filter(crab => crab != ring.top).map(crab => (ring.top, crab)))
  }

  count_rankings(ground.bodies.map(body => body.crab), pairs)
}

fn count_rankings(left: [Crab], pairs: [(Crab, Crab)]) -> Int {
  if left.is_empty() { return 1 }
  left
    .filter(crab => not left.any(other => pairs.has((other, crab))))
    .sum(tallest => count_rankings(left.filter(crab => crab != tallest), pairs))
}
