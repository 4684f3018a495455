// The bodies, feet and rings on the player's board.
import ./art { Emblem, Shell }
import ./board_parts { Band, Sock }
import ./game
import ./grid { Spot }
import ./judge { RingState }
import ./keys
import ./passing { MakingWay }
import ./play { Move }
import ./point
import ./seabed { Body, Ring }

pub view CrabBody(body: Body, on.press: PointerEvent) {
  live slots = game.attempt.slots(body)
  live spare = @slots.filter(slot => not slot.is_filled).map(slot => "{slot.reach}")
  live needs = if @spare.is_empty() { "has all its feet" } else { "needs {@spare.join(", ")}" }

  choice = Move.choose_crab(body.crab)

  <g
    class="piece body crab-{body.crab.name}"
    id="body-{body.crab.name}"
    transform={point.of(body.at).translation()}
    role="button"
    tabindex="0"
    aria-label="{body.crab.label} at {body.at.label()} {@needs}"
    aria-pressed={game.current.selection == :crab(body.crab)}
    on.pointerdown={on.press(event)}
    on.click={game.make(choice)}
    on.keydown.enter={if keys.counts(event) { game.make(choice) }}
    on.keydown.space.prevent={if keys.counts(event) { game.make(choice) }}
  >
    <circle class="halo" cy="-5" r="56"/>
    <MakingWay body={body} attempt={game.attempt}>
      <Shell crab={body.crab} slots={@slots}/>
    </MakingWay>
  </g>
}

pub view Foot(foot: Spot) {
  live owner = game.attempt.owner(foot)
  live is_in_reach = game.current.is_in_reach(foot)

  // While a crab is chosen, Tab stops only at the feet that concern it.
  live is_skipped = game.current.selection is :crab(crab) and @owner != crab and not @is_in_reach

  choice = Move.choose_foot(foot)

  <g
    class="piece foot"
    id="foot-{foot.label()}"
    transform={point.of(foot).translation()}
    role="button"
    tabindex={if @is_skipped { -1 } else { 0 }}
    aria-label="{@owner?.label else "Nobody"}'s foot at {foot.label()}"
    aria-pressed={game.current.selection == :foot(foot)}
    on.click={game.make(choice)}
    on.keydown.enter={if keys.counts(event) { game.make(choice) }}
    on.keydown.space.prevent={if keys.counts(event) { game.make(choice) }}
  >
    <rect class="target" x="-30" y="-30" width="60" height="60"/>
    <circle class="halo" r="25"/>
    <circle class="dimple" r="16"/>
    if @owner is some(crab) {
      <Sock crab={crab}/>
    } else {
      <path class="print" d="M0 10C-10 9-12-3-5-11Q-5-3 0 0Q5-3 5-11C12-3 10 9 0 10Z"/>
    }
    if @is_in_reach and game.current.suggestions().first_where(it => it.foot == foot) is some(leg) {
      <g class="distance crab-{leg.crab.name}">
        <circle cx="16" cy="-15" r="13"/>
        <text x="16" y="-8">"{leg.reach()}"</text>
      </g>
    }
  </g>
}

table describe(state: RingState) -> Str {
  :uncrossed   => "not crossed yet"
  :upside_down => "with the wrong crab on top"
  :right       => "crossed"
}

pub view RingPiece(ring: Ring) {
  live state = judge.ring_state(game.attempt, ring)
  live is_in_circle = game.found_circles.flatten().any(crossing => crossing.at == ring.at)

  <g
    class="ring {@state.name} crab-{ring.top.name}"
    id="ring-{ring.at.label()}"
    transform={point.of(ring.at).translation()}
    role="img"
    aria-label="{ring.top.label}'s ring at {ring.at.label()}, {describe(@state)}"
  >
    <Band is_thin={@state == :right}/>
    // Once its own crab's leg is there, the ring leaves the crossing in plain view.
    if not game.attempt.legs.any(leg => leg.goes_over(ring)) { <Emblem crab={ring.top}/> }
    if @state != :uncrossed and not @is_in_circle {
      <g class="ring-badge" transform="translate(10 -22)">
        <circle r="10"/>
        if @state == :right {
          <path class="tick" d="M-4 0-1 3.5 4.5-3"/>
        } else {
          <path class="swap" d="M-3 5V-5l-3 3M3-5V5l3-3"/>
        }
      </g>
    }
  </g>
}
