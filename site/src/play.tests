import random { Rng }
import ./seabed { Seabed }
import ./tour

// Undo and hints come often, so that a game goes far back and gets finished too.
fn random_move(ground: Seabed, edit rng: Rng) -> Move {
  crab = ground.bodies[rng.below(ground.bodies.size)].crab
  foot = ground.feet[rng.below(ground.feet.size)]
  match rng.below(100) {
    0 => :start_over
    1 => :let_go
    2 => :grab(crab)
    3..=6 => :choose_crab(crab)
    7..=9 => :choose_foot(foot)
    10..=14 => :drop_leg(crab, foot)
    15..=19 => :rank(crab, rng.below(ground.bodies.size + 2) - 1)
    20..=34 => :undo
    35..=44 => :redo
    else => :hint
  }
}

test "Undo and Redo walk along a plain list of the tangles so far" {
  ground = tour.levels[each(0, 3)].seabed
  var rng = random.new(1), current = Play(Tangle(ground)), solved_count = 0
  var versions: List<Tangle> = [current.attempt], at = 0
  for _ in 0..3000 {
    move = random_move(ground, edit rng)
    was_solved = judge.is_solved(versions[at])
    current.make(move)
    match move {
      :undo => at = max(at - 1, 0)
      :redo => at = min(at + 1, versions.size - 1)
      else => if current.attempt != versions[at] {
        at += 1
        versions = versions[..at] + [current.attempt]
      }
    }

    expect current.attempt == versions[at] and current.attempt.seabed == ground
    expect current.history.can_undo() == (at > 0)
    expect current.history.can_redo() == (at < versions.size - 1)
    solved_count += Int(was_solved)
  }

  expect solved_count > 0
}
