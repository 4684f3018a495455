// A ranking of the crabs, with what the rings say about each.
import icons { Icon }
import extra/sortable { Sortable }
import ./art { Standing }
import ./judge { Crossing }
import ./seabed { Crab }
import ./tangle { Tangle }

const label = "The crabs, tallest first"

pub view Heights(attempt: Tangle, is_fixed: Bool = false, on.rank: (Crab, Int)) {
  live crossings = judge.crossings(attempt.legs, attempt.seabed.rings)

  <section class="heights">
    <h3>
      "Tallest first "
      if not is_fixed { <small>"Drag them into order"</small> }
    </h3>
    if is_fixed {
      <ol class="ranking fixed" aria-label={label}>
        for crab in attempt.ranking key crab {
          <li><Row crab={crab} attempt={attempt} crossings={@crossings}></Row></li>
        }
      </ol>
    } else {
      <Sortable
        class="ranking"
        items={attempt.ranking}
        id={crab => crab}
        name={crab => crab.label}
        label={label}
        on.move={on.rank((value.id, value.to.index))}
      >
        view row(crab) {
          <Row crab={crab} attempt={attempt} crossings={@crossings}>
            <button
              class="ghost icon"
              aria-label="Make {crab.label} taller"
              aria-disabled={attempt.rank_of(crab) == 0}
              on.click={on.rank((crab, attempt.rank_of(crab) - 1))}
            >
              <Icon name={icons.chevron_up}/>
            </button>
          </Row>
        }
      </Sortable>
    }
  </section>
}

view Row(crab: Crab, attempt: Tangle, crossings: [Crossing], children: view()) {
  live place = attempt.rank_of(crab)

  <div class="rank crab-{crab.name}">
    <svg viewBox="-100 -165 200 170" aria-hidden="true">
      <Standing
        crab={crab}
        height={112.0 - 70.0 * F64(@place) / F64(max(attempt.ranking.size - 1, 1))}
      />
    </svg>
    <div class="about">
      <strong>{crab.label}</strong>
      for lower in Crab.all if crossings.any(it => it.over == crab and it.under == lower) {
        is_kept = judge.is_taller(attempt.ranking, crab, lower)
        <small class="fact" class.broken={not is_kept}>
          <Icon name={if is_kept { icons.check } else { icons.arrow_up_down }}/>
          "{if is_kept { "over" } else { "belongs over" }} {lower.label}"
        </small>
      }
    </div>
    children()
  </div>
}
