// Bodies are drawn over all the legs, and are wider than a step. So a body is cut away where
// another crab's leg passes it: wholly under a taller crab's, and nearly so over a shorter one's.
// No leg comes close enough for that to touch its numbers.
import ./board_parts { line_of }
import ./grid
import ./judge
import ./point { Point }
import ./seabed { Body, Crab }
import ./tangle { Tangle }

// The children are drawn with the body's spot as their origin.
pub view MakingWay(body: Body, attempt: Tangle, children: view()) {
  live beside =
    grid.all_spots(attempt.seabed.size).filter(it => grid.steps_between(body.at, it) == 1)
  live passing = attempt.legs_from_lowest()
    .filter(leg => leg.crab != body.crab and @beside.any(spot => leg.passes(spot)))

  center = point.of(body.at)

  <mask
    id="way-{body.crab.name}"
    maskUnits="userSpaceOnUse"
    x="-70"
    y="-70"
    width="140"
    height="140"
  >
    <rect x="-70" y="-70" width="140" height="140" fill="white"/>
    <g transform={Point { x: -center.x, y: -center.y }.translation()}>
      for leg in @passing key leg {
        <path
          d={line_of(leg)}
          stroke={
            if judge.is_taller(attempt.ranking, leg.crab, body.crab) { "black" } else { "#555" }
          }
          stroke-width="15"
        />
      }
    </g>
  </mask>
  <g mask={if not @passing.is_empty() { mask_of(body.crab) }}>
    children()
  </g>
}

// A `url` can't be put together from parts.
table mask_of(crab: Crab) -> Literal {
  :coral  => "url(#way-coral)"
  :sky    => "url(#way-sky)"
  :kelp   => "url(#way-kelp)"
  :amber  => "url(#way-amber)"
  :violet => "url(#way-violet)"
  :rose   => "url(#way-rose)"
  :pearl  => "url(#way-pearl)"
}
