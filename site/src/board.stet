// The seabed as the player sees it, drawn from the sand upward.
import ./board_parts { Legs, line_of }
import ./circle_views { CircleArrows }
import ./game
import ./pieces { CrabBody, Foot, RingPiece }
import ./point
import ./pulling { PulledLeg }
import ./sand { Sand }

pub view Board() {
  live ground = game.attempt.seabed
  live pull = pulling.puller(
    @ground.size,
    if game.current.selection is :crab(crab) { crab } else { none },
    on.grab: game.make(:grab(value)),
    on.drop: if @ground.feet.has(value.1) { game.make(:drop_leg(value.0, value.1)) },
  )

  <svg
    class="board"
    viewBox={point.view_box(@ground.size)}
    role="group"
    aria-label="The seabed"
    on.touchmove={if @pull.is_pressed { event.prevent_default() }}
  >
    <g on.pointerup={game.make(:let_go)}><Sand size={@ground.size}/></g>
    for leg in game.current.suggestions() key leg {
      <path class="suggestion crab-{leg.crab.name}" d={line_of(leg)}/>
    }
    if game.current.shown_hint()?.leg() is some(leg) { <path class="hinted" d={line_of(leg)}/> }
    <Legs attempt={game.attempt} blamed={game.found_circles.flatten()}/>
    for ring in @ground.rings key ring { <RingPiece ring={ring}/> }
    <PulledLeg pull={@pull}/>
    for body in @ground.bodies {
      <CrabBody body={body} on.press={if not game.is_solved { @pull.begin(body, value) }}/>
    }
    for foot in @ground.feet key foot { <Foot foot={foot}/> }
    <CircleArrows/>
  </svg>
}
