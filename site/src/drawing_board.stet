// The draft as its maker sees it. Every spot is a button, which lies over whatever is drawn there.
import ./art { Shell }
import ./board_parts { Band, Legs, Sock }
import ./grid { Spot }
import ./keys
import ./passing { MakingWay }
import ./point
import ./pulling { PulledLeg }
import ./sand { Sand }
import ./tangle { Slot }
import ./workshop
import ./workshop_words

pub view DrawingBoard() {
  var last_focused = Spot { x: 0, y: 0 }
  live ground = workshop.tangle.seabed
  live chosen = if workshop.current.tool is :crab(crab) { crab } else { none }
  live pull = pulling.puller(
    @ground.size,
    @chosen,
    on.grab: workshop.make(:choose(:crab(value))),
    on.drop: workshop.make(:drop_leg(value.0, value.1)),
  )

  // Tab stops at this one spot, and the arrows go on from there.
  live cursor = nearest_on_grid(@last_focused.x, @last_focused.y, @ground.size)

  fn step(right: Int, down: Int) {
    Window.focus(id_of(nearest_on_grid(@cursor.x + right, @cursor.y + down, @ground.size)))
  }

  <svg
    class="board"
    viewBox={point.view_box(@ground.size)}
    role="application"
    aria-label="The draft. The arrow keys move between its spots."
    on.touchmove={if @pull.is_pressed { event.prevent_default() }}
    on.keydown.left.prevent={step(-1, 0)}
    on.keydown.right.prevent={step(1, 0)}
    on.keydown.up.prevent={step(0, -1)}
    on.keydown.down.prevent={step(0, 1)}
  >
    <Sand size={@ground.size}/>
    <g aria-hidden="true">
      <Pieces/>
      <g class="crab-{@chosen?.name else "pearl"}">
        for at in workshop.current.openings() key at {
          <circle class="opening" transform={point.of(at).translation()} r="11"/>
        }
      </g>
      <PulledLeg pull={@pull}/>
    </g>
    for at in grid.all_spots(@ground.size) key at {
      <SpotButton
        at={at}
        is_cursor={at == @cursor}
        on.focus={@last_focused = at}
        on.press={
          if @ground.bodies.first_where(it => it.at == at) is some(body) {
            @pull.begin(body, value)
          }
        }
      />
    }
  </svg>
}

view Pieces() {
  live attempt = workshop.tangle

  <Legs attempt={@attempt}/>
  for ring in @attempt.seabed.rings key ring {
    <g
      class="ring crab-{ring.top.name}"
      id="ring-{ring.at.label()}"
      transform={point.of(ring.at).translation()}
    >
      <Band/>
    </g>
  }
  for body in @attempt.seabed.bodies {
    <g
      class="body crab-{body.crab.name}"
      id="body-{body.crab.name}"
      transform={point.of(body.at).translation()}
    >
      if workshop.current.tool == :crab(body.crab) { <circle class="halo" cy="-5" r="56"/> }
      <MakingWay body={body} attempt={@attempt}>
        // The numbers are dark, as a player will first see them.
        <Shell
          crab={body.crab}
          slots={body.reaches.map(reach => Slot { reach, is_filled: false })}
        />
      </MakingWay>
    </g>
  }
  for leg in @attempt.legs key leg {
    <g transform={point.of(leg.foot).translation()}><Sock crab={leg.crab}/></g>
  }
  for foot in workshop.unsettled key foot {
    <g class="unsettled" id="unsettled-{foot.label()}" transform={point.of(foot).translation()}>
      <circle class="doubt" r="22"/>
      <circle cx="16" cy="-16" r="12"/>
      <text x="16" y="-9">"?"</text>
    </g>
  }
}

view SpotButton(at: Spot, is_cursor: Bool, on.focus, on.press: PointerEvent) {
  <rect
    class="spot"
    id={id_of(at)}
    transform={point.of(at).translation()}
    x="-30"
    y="-30"
    width="60"
    height="60"
    role="button"
    tabindex={if is_cursor { 0 } else { -1 }}
    aria-label="{workshop_words.describe(at, workshop.tangle)}{if workshop.unsettled.has(at) { ", unsettled" } else { "" }}"
    on.focus={on.focus()}
    on.pointerdown={on.press(event)}
    on.click={workshop.make(:choose_spot(at))}
    on.keydown={
      match event.key {
        "Enter" | " " => if keys.counts(event) { workshop.make(:choose_spot(at)) }
        "Delete" | "Backspace" => if keys.counts(event) { workshop.make(:erase(at)) }
        else => return
      }
      event.prevent_default()
    }
  />
}

fn id_of(at: Spot) -> HtmlName { "spot-{at.label()}" }

fn nearest_on_grid(x: Int, y: Int, size: Int) -> Spot {
  Spot { x: x.clamp(0, size - 1), y: y.clamp(0, size - 1) }
}
