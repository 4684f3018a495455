// Dragging a leg out of a crab's body, on the picture that has the class "board".
import page
import extra/sortable/dragging
import ./art { Limb }
import ./grid { Spot }
import ./point { Point }
import ./seabed { Body, Crab }

// A leg that's being dragged. It has no `tip` until the pointer has left the body, so that an
// unsteady click is still just a click.
data Pull { body: Body, tip: Point? = none }

// `on.grab` has to choose the crab. Whatever then lets go of it, such as Escape, ends the drag too.
pub helper puller(size: Int, chosen: Crab?, on.grab: Crab, on.drop: (Crab, Spot)) {
  var pull: Pull? = none

  live drag = dragging.drag<Body>(
    on.lift: lift(value),
    on.follow: follow(),
    on.drop: drop(),
    on.cancel: @pull = none,
  )

  pub live is_pressed = @drag.is_pressed

  pub live leg: (Body, Point)? = if @pull is some(pull)
      and pull.tip is some(tip)
      and chosen == pull.body.crab {
    (pull.body, tip)
  } else {
    none
  }

  pub fn begin(body: Body, press: PointerEvent) { @drag.begin(body, press.handle, on_handle: true) }

  fn lift(body: Body) {
    @pull = Pull { body }
    follow()
  }

  fn follow() {
    held = copy @pull else return
    tip = in_picture(@drag.pointer, size) else return
    if held.tip is none {
      if tip.distance_to(point.of(held.body.at)) < point.step_length { return }
      on.grab(held.body.crab)
    }

    @pull = Pull { ..held, tip }
  }

  fn drop() {
    if @leg is some((body, tip)) and tip.nearest_spot() is some(spot) {
      if max(spot.x, spot.y) < size { on.drop((body.crab, spot)) }
    }

    @pull = none
  }
}

pub view PulledLeg(pull: puller) {
  if pull.leg is some((body, tip)) {
    <g class="pulled crab-{body.crab.name}">
      <Limb joints={point.straight_leg(point.of(body.at), tip)}/>
    </g>
  }
}

fn in_picture(pointer: dragging.Point, size: Int) -> Point? {
  box = try page.rect(".board")
  scale = point.picture_width(size) / box.width
  Point {
    x: (pointer.x - box.x) * scale - point.named_margin,
    y: (pointer.y - box.y) * scale - point.named_margin,
  }
}
