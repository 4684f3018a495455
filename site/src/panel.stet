// Everything that's beside the seabed.
import icons { Icon }
import ./circle_views { CircleReport }
import ./game
import ./heights { Heights }
import ./judge
import ./tangle { Tangle }
import ./undo_tools { UndoTools }

pub view Panel() {
  live ground = game.attempt.seabed
  live right_rings = @ground.rings.count(ring => judge.ring_state(game.attempt, ring) == :right)

  <aside>
    <hgroup>
      <p class="caption">{game.here.caption(game.title)}</p>
      <h2><bdi>{game.here.headline(game.title)}</bdi></h2>
      if game.found_circles.is_empty() { <p>{game.here.tip()}</p> }
    </hgroup>
    if not game.found_circles.is_empty() { <CircleReport/> }
    <div class="tallies">
      <Tally label="Feet" done={game.attempt.legs.size} total={@ground.feet.size}/>
      <Tally label="Rings" done={@right_rings} total={@ground.rings.size}/>
    </div>
    <Heights
      attempt={game.attempt}
      is_fixed={game.is_solved}
      on.rank={game.make(:rank(value.0, value.1))}
    />
    <Tools/>
  </aside>
}

view Tools() {
  <UndoTools
    can_undo={game.current.history.can_undo()}
    can_redo={game.current.history.can_redo()}
    can_start_over={game.attempt != Tangle(game.attempt.seabed)}
    on.undo={game.make(:undo, is_by_tool: true)}
    on.redo={game.make(:redo, is_by_tool: true)}
    on.start_over={game.make(:start_over)}
  >
    <button
      class="primary hint"
      disabled={game.is_solved}
      on.click={game.make(:hint, is_by_tool: true)}
    >
      <Icon name={icons.lightbulb}/>
      if game.current.shown_hint() is none { "Hint" } else { "Do it" }
    </button>
  </UndoTools>
}

view Tally(label: Str, done: Int, total: Int) {
  <div class="tally">
    <span>{label}</span>
    <strong>"{done} of {total}"</strong>
    <progress aria-label={label} value={done} max={total}></progress>
  </div>
}
