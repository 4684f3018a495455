// The seabed as the player sees it, drawn from the sand upward.
import ./art { Limb }
import ./game
import ./pieces { CrabBody, Foot, Ring }
import ./point
import ./sand { Sand }
import ./seabed { Leg }

pub view Board() {
  live ground = game.attempt.seabed
  live width = point.picture_width(@ground.size)

  <svg
    class="board"
    viewBox="{-point.margin} {-point.margin} {@width} {@width}"
    role="group"
    aria-label="The seabed"
  >
    <g on.pointerup={game.make(:let_go)}><Sand size={@ground.size}/></g>
    for leg in game.current.suggestions() key leg {
      <path class="suggestion crab-{leg.crab.name}" d={line_of(leg)}/>
    }
    <Legs/>
    for mark in @ground.marks key mark { <Ring mark={mark}/> }
    for body in @ground.bodies { <CrabBody body={body}/> }
    for foot in @ground.feet key foot { <Foot foot={foot}/> }
  </svg>
}

view Legs() {
  for leg in game.attempt.legs key leg { <path class="shadow" d={line_of(leg)}/> }
  for leg in game.attempt.legs_from_lowest() key leg {
    hip = point.of(leg.hip)
    <g
      class="leg crab-{leg.crab.name}"
      id="leg-{leg.foot.label()}"
      style.transform-origin="{hip.x}px {hip.y}px"
    >
      <Limb joints={point.straight_leg(hip, point.of(leg.foot))}/>
    </g>
  }
}

fn line_of(leg: Leg) -> Text { point.path([point.of(leg.hip), point.of(leg.foot)]) }
