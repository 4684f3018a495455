// Everything that's beside the seabed.
import ./circle_views { CircleReport }
import ./game
import ./heights { Heights }
import ./judge

pub view Panel() {
  live ground = game.attempt.seabed
  live right_marks = @ground.marks.count(mark => judge.mark_state(game.attempt, mark) == :right)

  <aside>
    <hgroup>
      <p class="caption">{game.here.caption()}</p>
      <h2>{game.here.title()}</h2>
      if game.found_circles.is_empty() { <p>{game.here.tip()}</p> }
    </hgroup>
    if not game.found_circles.is_empty() { <CircleReport/> }
    <div class="tallies">
      <Tally label="Feet" done={game.attempt.legs.size} total={@ground.feet.size}/>
      <Tally label="Rings" done={@right_marks} total={@ground.marks.size}/>
    </div>
    <Heights/>
  </aside>
}

view Tally(label: Str, done: Int, total: Int) {
  <div class="tally">
    <span>{label}</span>
    <strong>"{done} of {total}"</strong>
    <progress aria-label={label} value={done} max={total}></progress>
  </div>
}
