// The seabed as the player sees it.
import ./art { Emblem, Shell }
import ./point
import ./sand { Sand }
import ./tangle { Tangle }

pub view Board(attempt: Tangle) {
  ground = attempt.seabed
  width = point.picture_width(ground.size)

  <svg
    class="board"
    viewBox="{-point.margin} {-point.margin} {width} {width}"
    role="group"
    aria-label="The seabed"
  >
    <Sand size={ground.size}/>
    for mark in ground.marks key mark.at {
      at = point.of(mark.at)
      <g
        class="mark crab-{mark.top.name}"
        transform="translate({at.x} {at.y})"
        role="img"
        aria-label="{mark.top.label}'s ring at {mark.at.label()}"
      >
        <circle class="rim" r="18"/>
        <circle class="band" r="18"/>
        <Emblem crab={mark.top}/>
      </g>
    }
    for foot in ground.feet key foot {
      at = point.of(foot)
      <g class="foot" id="foot-{foot.label()}" transform="translate({at.x} {at.y})">
        <circle class="dimple" r="16"/>
        <path class="toe" d="M-6-8Q0-12 6-8Q7 2 0 11Q-7 2-6-8Z"/>
      </g>
    }
    for body in ground.bodies {
      at = point.of(body.at)
      <g
        class="body crab-{body.crab.name}"
        id="body-{body.crab.name}"
        transform="translate({at.x} {at.y})"
      >
        <Shell crab={body.crab} slots={attempt.slots(body)}/>
      </g>
    }
  </svg>
}
