// The seabed as the player sees it, drawn from the sand upward.
import page
import extra/sortable/dragging
import ./art { Limb }
import ./circle_views { CircleArrows }
import ./game
import ./pieces { CrabBody, Foot, Ring }
import ./point { Point }
import ./sand { Sand }
import ./seabed { Body, Leg }

// A leg that's being dragged. It has no `tip` until the pointer has left the body, so that an
// unsteady click is still just a click.
data Pull { body: Body, tip: Point? = none }

pub view Board() {
  var pull: Pull? = none
  live ground = game.attempt.seabed
  live drag = dragging.drag<Body>(
    on.lift: lift(value),
    on.follow: follow(),
    on.drop: drop(),
    on.cancel: @pull = none,
  )

  // Whatever lets go of the crab, such as Escape or Undo, ends the drag too.
  live is_pulling = @pull is some(pull) and game.current.selection == :crab(pull.body.crab)

  fn lift(body: Body) {
    @pull = Pull { body }
    follow()
  }

  fn follow() {
    held = copy @pull else return
    tip = in_picture(@drag.pointer, @ground.size) else return
    if held.tip is none {
      if tip.distance_to(point.of(held.body.at)) < point.step_length { return }
      game.make(:grab(held.body.crab))
    }

    @pull = Pull { ..held, tip }
  }

  fn drop() {
    if @is_pulling and @pull is some(pull) and pull.tip?.nearest_spot() is some(spot) {
      if @ground.feet.has(spot) { game.make(:drop_leg(pull.body.crab, spot)) }
    }

    @pull = none
  }

  <svg
    class="board"
    viewBox={point.view_box(@ground.size)}
    role="group"
    aria-label="The seabed"
    on.touchmove={if @drag.is_pressed { event.prevent_default() }}
  >
    <g on.pointerup={game.make(:let_go)}><Sand size={@ground.size}/></g>
    for leg in game.current.suggestions() key leg {
      <path class="suggestion crab-{leg.crab.name}" d={line_of(leg)}/>
    }
    if game.current.shown_hint()?.leg() is some(leg) { <path class="hinted" d={line_of(leg)}/> }
    <Legs/>
    for mark in @ground.marks key mark { <Ring mark={mark}/> }
    if @is_pulling and @pull is some(pull) and pull.tip is some(tip) {
      <g class="pulled crab-{pull.body.crab.name}">
        <Limb joints={point.straight_leg(point.of(pull.body.at), tip)}/>
      </g>
    }
    for body in @ground.bodies {
      <CrabBody
        body={body}
        on.press={if not game.is_solved { @drag.begin(body, value.handle, on_handle: true) }}
      />
    }
    for foot in @ground.feet key foot { <Foot foot={foot}/> }
    <CircleArrows/>
  </svg>
}

// While there's a circle, the legs that have no part in it are paler.
view Legs() {
  live blamed = game.found_circles.flatten()

  for leg in game.attempt.legs key leg { <path class="shadow" d={line_of(leg)}/> }
  for leg in game.attempt.legs_from_lowest() key leg {
    hip = point.of(leg.hip)
    <g
      class="leg crab-{leg.crab.name}"
      class.innocent={not @blamed.is_empty() and not @blamed.any(it => it.involves(leg))}
      id="leg-{leg.foot.label()}"
      style.transform-origin="{hip.x}px {hip.y}px"
    >
      <Limb joints={point.straight_leg(hip, point.of(leg.foot))}/>
    </g>
  }
}

fn in_picture(pointer: dragging.Point, size: Int) -> Point? {
  box = try page.rect(".board")
  scale = point.picture_width(size) / box.width
  Point {
    x: (pointer.x - box.x) * scale - point.margin,
    y: (pointer.y - box.y) * scale - point.margin,
  }
}

fn line_of(leg: Leg) -> Text { point.path([point.of(leg.hip), point.of(leg.foot)]) }
