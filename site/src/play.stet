// What each of the player's moves does.
import extra/undo { History }
import ./grid { Spot }
import ./hints { Hint }
import ./judge
import ./seabed { Crab, Leg }
import ./tangle { Refusal, Tangle }

// A leg can be started from either end.
pub type Selection = nothing | crab(Crab) | foot(Spot)

// A reply to the last move, which lasts until the next.
pub type Notice = refused(crab: Crab, foot: Spot, reason: Refusal) | hint(Hint)

pub type Play {
  pub readonly attempt: Tangle,
  pub readonly selection: Selection = :nothing,
  pub readonly notice: Notice? = none,
  pub readonly history: History<Tangle> = History<Tangle>.new(),
}
  // A notice is never left over from another tangle.
  claim match @notice {
    some(:hint(hint)) => hint.is_true_of(@attempt)
    some(:refused(crab, foot, reason)) => @attempt.refusal(crab, foot) == reason
    none => true
  }
  claim @history.max_steps > 0
  claim every method { @attempt.seabed == old @attempt.seabed }

pub fn Play.new(take attempt: Tangle) -> Play {
  claim result.attempt == attempt
    and not result.history.can_undo()
    and not result.history.can_redo()

  Play { attempt }
}

pub type Move =
  | choose_crab(Crab)
  | choose_foot(Spot)
  | grab(Crab)
  | drop_leg(Crab, foot: Spot)
  | let_go
  | rank(Crab, place: Int)
  | hint
  | start_over
  | undo
  | redo

pub fn Play.make(edit self, move: Move) {
  spec start = old @attempt
  spec is_unsolved = not judge.is_answer(start, start.seabed)

  // A stray click can't spoil a finished seabed.
  claim if judge.is_answer(start, start.seabed) and move is not (:start_over | :undo | :redo) {
    identical(self, old self)
  }

  claim if move == :start_over {
    @attempt.legs.is_empty() and @attempt.ranking == start.seabed.crabs()
  }

  claim if move is :grab(_) | :let_go { @attempt == start }

  // A click or a drag changes no foot but the one that was chosen.
  claim if move is :choose_foot(foot) | :drop_leg(_, foot) { differ_only_at(foot, @attempt, start) }
  claim if move is :choose_crab(_) {
    if old @selection is :foot(foot) {
      differ_only_at(foot, @attempt, start)
    } else {
      @attempt == start
    }
  }

  // Whichever way the player asks for a leg that keeps the rules, it's placed.
  claim if is_unsolved and asks_for(move, old @selection) is some((crab, foot)) {
    if start.allows(crab, foot) and start.owner(foot) != crab { @attempt.owner(foot) == crab }
  }

  // Whichever way the player asks for a leg that breaks the rules, it's refused with the same
  // reason, and no leg or rank changes. Unless it was dragged, what was chosen stays chosen.
  claim if is_unsolved and asks_for(move, old @selection) is some((crab, foot)) {
    if start.refusal(crab, foot) is some(reason) and start.owner(foot) != crab {
      @attempt == start
        and @notice == some(:refused(crab, foot, reason))
        and (move is :drop_leg(_, _) or @selection == old @selection)
    }
  }

  // No crab loses a leg to another's reach for a foot, unless that one gets the foot.
  claim if asks_for(move, old @selection) is some((crab, _)) {
    every leg in start.legs {
      leg.crab == crab or @attempt.legs.has(leg) or @attempt.owner(leg.foot) == crab
    }
  }

  // No crab gets a leg that the player didn't ask for.
  claim if move is :choose_crab(_) | :choose_foot(_) | :drop_leg(_, _) {
    every leg in @attempt.legs {
      start.legs.has(leg) or asks_for(move, old @selection) == some((leg.crab, leg.foot))
    }
  }

  // A leg can be started from either end.
  claim if is_unsolved and old @selection == :nothing {
    match move {
      :choose_crab(crab) => @selection == :crab(crab)
      :choose_foot(foot) => start.owner(foot) is not none or @selection == :foot(foot)
      else => true
    }
  }

  // Choosing a foot that has an owner lifts that leg, unless another crab is chosen.
  claim if is_unsolved and move is :choose_foot(foot) and start.owner(foot) is some(owner) {
    (old @selection is :crab(chosen) and chosen != owner) or @attempt.owner(foot) is none
  }

  claim if is_unsolved and move is :rank(crab, place) { is_reranked(crab, place, @attempt, start) }
  claim if is_unsolved and move == :hint {
    if old @notice is some(:hint(shown)) {
      shown.is_heeded_by(@attempt) and shown.is_only_change(@attempt, start)
    } else {
      @attempt == start
    }
  }

  // Each change is one step for Undo, and nothing else is.
  claim if move is not (:undo | :redo) {
    if @attempt == start {
      identical(@history, old @history)
    } else {
      undone(@history, @attempt) == start
    }
  }

  claim if move == :undo { @attempt == undone(old @history, start) }
  claim if move == :redo { @attempt == redone(old @history, start) }

  if judge.is_solved(@attempt) and move is not (:start_over | :undo | :redo) { return }

  before = copy @attempt
  last_notice = replace(edit @notice, none)
  match move {
    :choose_crab(crab) => @choose_crab(crab)
    :choose_foot(foot) => @choose_foot(foot)
    :grab(crab) => @selection = :crab(crab)
    :drop_leg(crab, foot) => if @attempt.owner(foot) != crab { _ = @connect(crab, foot) }
    :let_go => {}
    :rank(crab, place) => @rank(crab, place)
    :hint => @hint(last_notice)
    :start_over => @attempt = Tangle(before.seabed)
    :undo => @history.undo(edit @attempt)
    :redo => @history.redo(edit @attempt)
  }

  // No claim can name what a History holds, so this is checked for Undo and Redo.
  if move is :undo | :redo and @attempt.seabed != before.seabed {
    panic("the history has another seabed")
  }

  if move is not (:choose_crab(_) | :choose_foot(_) | :grab(_)) { @selection = :nothing }
  if move is not (:undo | :redo) and @attempt != before { @history.record(before) }
}

spec fn differ_only_at(foot: Spot, one: Tangle, other: Tangle) -> Bool {
  one.ranking == other.ranking
    and every leg: Leg { leg.foot == foot or one.legs.has(leg) == other.legs.has(leg) }
}

spec fn asks_for(move: Move, selection: Selection) -> (Crab, Spot)? {
  match (move, selection) {
    (:drop_leg(crab, foot), _)
      | (:choose_foot(foot), :crab(crab))
      | (:choose_crab(crab), :foot(foot)) => (crab, foot)
    else => none
  }
}

spec fn is_reranked(crab: Crab, place: Int, after: Tangle, before: Tangle) -> Bool {
  if before.ranking.find(crab) is some(from) and 0 <= place < before.ranking.size {
    rest = before.ranking.without(from)
    after.legs == before.legs and after.ranking == rest[..place] + [crab] + rest[place..]
  } else {
    after == before
  }
}

spec fn undone(history: History<Tangle>, attempt: Tangle) -> Tangle {
  var steps = copy history, earlier = copy attempt
  steps.undo(edit earlier)
  earlier
}

spec fn redone(history: History<Tangle>, attempt: Tangle) -> Tangle {
  var steps = copy history, later = copy attempt
  steps.redo(edit later)
  later
}

pub fn Play.shown_hint(self) -> Hint? {
  if @notice is some(:hint(hint)) { hint } else { none }
}

// Whether the chosen crab could take this foot.
pub fn Play.is_in_reach(self, foot: Spot) -> Bool {
  @selection is :crab(crab)
    and @attempt.owner(foot) != crab
    and @attempt.refusal(crab, foot) is none
}

// The legs that could join whatever is chosen.
pub fn Play.suggestions(self) -> List<Leg> {
  ground = @attempt.seabed
  match @selection {
    :nothing => []
    :crab(crab) => {
      body = ground.body_of(crab) else return []
      ground.feet.filter(foot => @is_in_reach(foot)).map(foot => body.leg_to(foot))
    }
    :foot(foot) => {
      ground.bodies.filter(it => @attempt.refusal(it.crab, foot) is none).map(it => it.leg_to(foot))
    }
  }
}

fn Play.choose_crab(edit self, crab: Crab) {
  proved require @notice is none

  match @selection {
    :foot(foot) => if @connect(crab, foot) { @selection = :nothing }
    :crab(chosen) if chosen == crab => @selection = :nothing
    else => @selection = :crab(crab)
  }
}

fn Play.choose_foot(edit self, foot: Spot) {
  proved require @notice is none

  owner = @attempt.owner(foot)
  match @selection {
    :crab(crab) if owner != crab => @stretch(crab, foot)
    _ if owner is not none => @attempt.release(foot)
    :foot(chosen) if chosen == foot => @selection = :nothing
    else => @selection = :foot(foot)
  }
}

// The crab stays chosen for as long as it has legs to place.
fn Play.stretch(edit self, crab: Crab, foot: Spot) {
  proved require @notice is none

  is_done = @connect(crab, foot) and @attempt.has_all_legs(crab)
  @selection = if is_done { :nothing } else { :crab(crab) }
}

fn Play.connect(edit self, crab: Crab, foot: Spot) -> Bool {
  proved require @notice is none

  @attempt.assign(crab, foot) catch reason {
    @notice = :refused(crab, foot, reason)
    return false
  }

  true
}

fn Play.rank(edit self, crab: Crab, place: Int) {
  proved require @notice is none

  from = @attempt.ranking.find(crab) else return
  if 0 <= place < @attempt.ranking.size { @attempt.move_rank(from, place) }
}

// Asking once shows a hint, and asking again carries it out.
fn Play.hint(edit self, last_notice: Notice?) {
  proved require @notice is none
  proved require if last_notice is some(:hint(it)) { it.is_true_of(@attempt) }

  if last_notice is some(:hint(shown)) {
    shown.follow(edit @attempt)
  } else if hints.find(@attempt) is some(found) {
    @notice = :hint(found)
  }
}
