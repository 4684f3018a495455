// The player's ranking of the crabs, with what the rings say about each.
import icons { Icon }
import extra/sortable { Sortable }
import ./art { Standing }
import ./game
import ./judge
import ./seabed { Crab }

pub view Heights() {
  <section class="heights">
    <h3>
      "Tallest first "
      if not game.is_solved { <small>"Drag them into order"</small> }
    </h3>
    <Sortable
      class="ranking"
      items={game.attempt.ranking}
      id={crab => crab}
      name={crab => crab.label}
      label="The crabs, tallest first"
      on.move={game.make(:rank(value.id, value.to.index))}
    >
      view row(crab) { <Row crab={crab}/> }
    </Sortable>
  </section>
}

view Row(crab: Crab) {
  live place = game.attempt.rank_of(crab)

  <div class="rank crab-{crab.name}">
    <svg viewBox="-100 -165 200 170" aria-hidden="true">
      <Standing
        crab={crab}
        height={112.0 - 70.0 * F64(@place) / F64(game.attempt.ranking.size - 1)}
      />
    </svg>
    <div class="about">
      <strong>{crab.label}</strong>
      for lower in Crab.all if game.crossings.any(it => it.over == crab and it.under == lower) {
        is_kept = judge.is_taller(game.attempt.ranking, crab, lower)
        <small class="fact" class.broken={not is_kept}>
          <Icon name={if is_kept { icons.check } else { icons.arrow_up_down }}/>
          "{if is_kept { "over" } else { "belongs over" }} {lower.label}"
        </small>
      }
    </div>
    <button
      class="ghost icon"
      aria-label="Make {crab.label} taller"
      aria-disabled={@place == 0 or game.is_solved}
      on.click={game.make(:rank(crab, @place - 1))}
    >
      <Icon name={icons.chevron_up}/>
    </button>
  </div>
}
