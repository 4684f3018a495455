// What a solved seabed shows: the crabs stilt apart, and then line up by height.
import ./art { Limb, Shell, Standing }
import ./gait { Pose }
import ./game
import ./point
import ./sand { Sand }
import ./seabed { Crab }
import ./tangle { Tangle }

pub view Finale(attempt: Tangle) {
  var seconds = 0.0
  live walkers = gait.plan(attempt)
  live is_over = @seconds >= gait.duration(@walkers)

  // The shortest crab is drawn first, as it is on the board.
  live poses = @walkers.reversed().map(walker => (walker.crab, walker.pose(@seconds)))

  task walk {
    // On a phone, the last move is made in the ranking, which is below the seabed.
    if not game.holds_still { Window.scroll_into_view("pool") }
    if Window.matches_media("(prefers-reduced-motion: reduce)") {
      @seconds = gait.duration(@walkers)
    }

    var last_frame = await Window.next_frame()
    while not @is_over {
      now = await Window.next_frame()

      // A hidden tab gets no frames, and the crabs wait for it.
      @seconds += min(now - last_frame, 250.0) / 1000.0
      last_frame = now
    }
  }

  <svg
    class="finale"
    viewBox={point.view_box(attempt.seabed.size)}
    role="img"
    aria-label="The crabs stilt apart, tallest first"
  >
    <Sand size={attempt.seabed.size}/>
    for (crab, pose) in @poses key crab { <Traces crab={crab} pose={pose}/> }
    for (crab, pose) in @poses key crab {
      <g class="walker crab-{crab.name}">
        for i, joints in pose.legs key i { <Limb joints={joints}/> }
        <g class="carried" transform={pose.body.translation()}><Shell crab={crab}/></g>
      </g>
    }
  </svg>
  if @is_over { <Lineup ranking={attempt.ranking}/> }
}

// A crab's footprints and its shadow.
view Traces(crab: Crab, pose: Pose) {
  <path
    class="prints crab-{crab.name}"
    d={pose.prints.map(it => point.path([it, it.raised(3.0)])).join("")}
  />
  <g class="shade">
    <path d={pose.below_feet.map(foot => point.path([pose.below_body, foot])).join("")}/>
    <ellipse cx={pose.below_body.x} cy={pose.below_body.y} rx="38" ry="30"/>
  </g>
}

view Lineup(ranking: [Crab]) {
  <div class="lineup">
    <h2>"Untangled!"</h2>
    <ol aria-label="The crabs by height">
      for place, crab in ranking key crab {
        <li class="crab-{crab.name}">
          <svg viewBox="-100 -320 200 330" aria-hidden="true">
            <Standing crab={crab} height={260.0 - 230.0 * F64(place) / F64(ranking.size)}/>
          </svg>
          {crab.label}
        </li>
      }
    </ol>
  </div>
}
