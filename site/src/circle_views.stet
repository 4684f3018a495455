// A circular ranking is shown twice: as arrows between its rings, and as a list of its crossings.
import ./arrows
import ./game
import ./judge { Crossing }
import ./point

pub view CircleArrows() {
  live laid = arrows.lay_out(game.found_circles, game.attempt.seabed)

  <g aria-hidden="true" class="arrows">
    <marker
      id="arrowhead"
      viewBox="0 0 10 10"
      refX="6"
      refY="5"
      markerWidth="4"
      markerHeight="4"
      orient="auto"
    >
      <path d="M0 0 10 5 0 10Z"/>
    </marker>
    for circle in game.found_circles key circle {
      for i, crossing in circle key crossing {
        <circle class="blame" cx={point.of(crossing.at).x} cy={point.of(crossing.at).y} r="29"/>
        <path
          class="arrow"
          d={@laid[(crossing.at, circle[(i + 1) % circle.size].at)].path}
          marker-end="url(#arrowhead)"
        />
      }
    }
  </g>
}

pub view CircleReport() {
  <section class="report" role="alert">
    <h3>"The heights go round in a circle"</h3>
    for circle in game.found_circles key circle {
      <ol class="circle">
        for crossing in circle key crossing {
          <li><Glyph crossing={crossing}/>{crossing.describe()}</li>
        }
        <li class="moral">"So {circle[0].over.label} would be taller than itself."</li>
      </ol>
    }
  </section>
}

view Glyph(crossing: Crossing) {
  <svg viewBox="0 0 20 20" aria-hidden="true">
    <path class="strand crab-{crossing.under.name}" d="M3 3 17 17"/>
    <path class="gap" d="M6 14 14 6"/>
    <path class="strand crab-{crossing.over.name}" d="M3 17 17 3"/>
  </svg>
}
