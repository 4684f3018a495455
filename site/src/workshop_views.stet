// The workshop's screen, and everything that's beside the draft.
import icons { Icon }
import ./art { Shell }
import ./bench { Tool }
import ./board_parts { Band }
import ./drawing_board { DrawingBoard }
import ./heights { Heights }
import ./seabed { Crab }
import ./sketch { Sketch }
import ./title_box { TitleBox }
import ./undo_tools { UndoTools }
import ./verdict_views { VerdictCard }
import ./workshop
import ./workshop_words

pub view Workshop() {
  <main class="screen workshop">
    <div>
      <div class="pool"><DrawingBoard/></div>
      <div class="message" class.notice={workshop.current.refusal is not none}>
        <p role="status">{workshop_words.status(workshop.current)}</p>
      </div>
    </div>
    <aside>
      <h2 class="heading">"The workshop"</h2>
      <Palette/>
      <UndoTools
        can_undo={workshop.current.history.can_undo()}
        can_redo={workshop.current.history.can_redo()}
        can_start_over={workshop.drawn != Sketch {}}
        on.undo={workshop.make(:undo)}
        on.redo={workshop.make(:redo)}
        on.start_over={workshop.make(:start_over)}
      ></UndoTools>
      <div class="row spread"><GridSize/><RemoveButton/></div>
      <TitleBox/>
      <VerdictCard/>
      if not workshop.drawn.stands.is_empty() {
        <Heights
          attempt={workshop.tangle}
          on.rank={workshop.make(:change(:rank(value.0, value.1)))}
        />
      }
    </aside>
  </main>
}

view Palette() {
  <div class="palette" role="group" aria-label="What to draw">
    for crab in Crab.all {
      <ToolButton tool={:crab(crab)} label={crab.label}>
        <g class="crab-{crab.name}"><Shell crab={crab}/></g>
      </ToolButton>
    }
    <ToolButton tool={:ring} label="Ring">
      <g class="crab-pearl" transform="translate(0 -6) scale(1.7)"><Band/></g>
    </ToolButton>
  </div>
}

view ToolButton(tool: Tool, label: Str, children: view()) {
  <button
    class="plain"
    aria-pressed={workshop.current.tool == tool}
    on.click={workshop.make(:choose(tool))}
  >
    <svg viewBox="-60 -52 120 90" aria-hidden="true">children()</svg>
    {label}
  </button>
}

view GridSize() {
  live size = workshop.drawn.size

  <div class="row size" role="group" aria-label="The grid">
    <button
      class="glass icon"
      aria-label="Shrink the grid"
      on.click={workshop.make(:change(:resize(@size - 1)))}
    >
      <Icon name={icons.minus}/>
    </button>
    <span role="status">"{@size} wide"</span>
    <button
      class="glass icon"
      aria-label="Grow the grid"
      on.click={workshop.make(:change(:resize(@size + 1)))}
    >
      <Icon name={icons.plus}/>
    </button>
  </div>
}

view RemoveButton() {
  if workshop.current.tool is :crab(crab) and workshop.drawn.stand_of(crab) is not none {
    <button class="glass" on.click={workshop.make(:change(:remove(crab)))}>
      <Icon name={icons.trash_2}/>"Remove {crab.label}"
    </button>
  }
}
