// What each of the player's moves does.
import extra/undo { History }
import ./grid { Spot }
import ./hints { Hint }
import ./judge
import ./seabed { Crab, Leg }
import ./tangle { Refusal, Tangle }

// A leg can be started from either end.
pub type Selection = nothing | crab(Crab) | foot(Spot)

// A reply to the last move, which lasts until the next.
pub type Notice = refused(crab: Crab, foot: Spot, reason: Refusal) | hint(Hint)

pub type Play {
  pub readonly attempt: Tangle,
  pub readonly selection: Selection = :nothing,
  pub readonly notice: Notice? = none,
  pub readonly history: History<Tangle> = History<Tangle>.new(),
}

pub fn Play.new(take attempt: Tangle) -> Play { Play { attempt } }

pub type Move =
  | choose_crab(Crab)
  | choose_foot(Spot)
  | grab(Crab)
  | drop_leg(Crab, foot: Spot)
  | let_go
  | rank(Crab, place: Int)
  | hint
  | start_over
  | undo
  | redo

pub fn Play.make(edit self, move: Move) {
  // A stray click can't spoil a finished seabed.
  if judge.is_solved(@attempt) and move is not (:start_over | :undo) { return }

  before = copy @attempt
  last_notice = replace(edit @notice, none)
  match move {
    :choose_crab(crab) => @choose_crab(crab)
    :choose_foot(foot) => @choose_foot(foot)
    :grab(crab) => @selection = :crab(crab)
    :drop_leg(crab, foot) => if @attempt.owner(foot) != crab { _ = @connect(crab, foot) }
    :let_go => {}
    :rank(crab, place) => @rank(crab, place)
    :hint => @hint(last_notice)
    :start_over => @attempt = Tangle(before.seabed)
    :undo => @history.undo(edit @attempt)
    :redo => @history.redo(edit @attempt)
  }

  if move is not (:choose_crab(_) | :choose_foot(_) | :grab(_)) { @selection = :nothing }
  if move is not (:undo | :redo) and @attempt != before { @history.record(before) }
}

pub fn Play.shown_hint(self) -> Hint? {
  if @notice is some(:hint(hint)) { hint } else { none }
}

// Whether the chosen crab could take this foot.
pub fn Play.is_in_reach(self, foot: Spot) -> Bool {
  @selection is :crab(crab)
    and @attempt.owner(foot) != crab
    and @attempt.refusal(crab, foot) is none
}

// The legs that could join whatever is chosen.
pub fn Play.suggestions(self) -> List<Leg> {
  ground = @attempt.seabed
  match @selection {
    :nothing => []
    :crab(crab) => {
      body = ground.body_of(crab) else return []
      ground.feet.filter(foot => @is_in_reach(foot)).map(foot => body.leg_to(foot))
    }
    :foot(foot) => {
      ground.bodies.filter(it => @attempt.refusal(it.crab, foot) is none).map(it => it.leg_to(foot))
    }
  }
}

fn Play.choose_crab(edit self, crab: Crab) {
  match @selection {
    :foot(foot) => if @connect(crab, foot) { @selection = :nothing }
    :crab(chosen) if chosen == crab => @selection = :nothing
    else => @selection = :crab(crab)
  }
}

fn Play.choose_foot(edit self, foot: Spot) {
  if @attempt.owner(foot) is not none and not @is_in_reach(foot) {
    @attempt.release(foot)
    return
  }

  match @selection {
    :crab(crab) => @stretch(crab, foot)
    :foot(chosen) if chosen == foot => @selection = :nothing
    else => @selection = :foot(foot)
  }
}

// The crab stays chosen for as long as it has legs to place.
fn Play.stretch(edit self, crab: Crab, foot: Spot) {
  is_done = @connect(crab, foot) and @attempt.has_all_legs(crab)
  @selection = if is_done { :nothing } else { :crab(crab) }
}

fn Play.connect(edit self, crab: Crab, foot: Spot) -> Bool {
  @attempt.assign(crab, foot) catch reason {
    @notice = :refused(crab, foot, reason)
    return false
  }

  true
}

fn Play.rank(edit self, crab: Crab, place: Int) {
  from = @attempt.ranking.find(crab) else return
  if 0 <= place < @attempt.ranking.size { @attempt.move_rank(from, place) }
}

// Asking once shows a hint, and asking again carries it out.
fn Play.hint(edit self, last_notice: Notice?) {
  if last_notice is some(:hint(shown)) {
    shown.follow(edit @attempt)
  } else if hints.find(@attempt) is some(found) {
    @notice = :hint(found)
  }
}
