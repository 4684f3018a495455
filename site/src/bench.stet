// What each of the maker's moves does.
import unicode
import extra/undo { History }
import ./draft { Change, Draft }
import ./grid { Spot }
import ./seabed { Crab }
import ./sketch { Fault, Piece, Sketch, Stand }
import ./typing { Occasion, Typing }

// What choosing a spot puts there. A crab's tool stands it, and from then on stretches its legs.
pub type Tool = nothing | crab(Crab) | ring

// `refusal` is a reply to the last move, which lasts until the next.
pub type Bench {
  pub readonly made: Draft,
  pub readonly tool: Tool = :nothing,
  pub readonly refusal: Fault? = none,
  pub readonly box: Typing = Typing {},
  pub readonly history: History<Draft> = History<Draft>.new(),
}
  claim @history.max_steps > 0

pub fn Bench.new(take made: Draft) -> Bench {
  claim result.made == made and not result.history.can_undo() and not result.history.can_redo()

  Bench { made }
}

// If another tab has edited the draft, Undo here would erase its edits, so the history goes. What's
// being typed stays.
pub fn Bench.catch_up(edit self, saved: Draft) {
  claim @made == saved and @box == old @box

  if saved != @made { self = Bench { made: saved, box: @box } }
}

pub fn Bench.type_title(edit self, take text: Text) {
  claim identical(self, Bench { ..old self, box: Typing { text: old text } })

  @box = Typing { text }
}

// This is the only way in which a typed title reaches the draft. It's a step of its own for Undo.
pub fn Bench.settle_box(edit self, occasion: Occasion) {
  claim (@box, @made) == settled(old @box, old @made, occasion)
  claim @tool == old @tool and @is_one_step_from(old self)
  claim @refusal == if old @box.text is none { old @refusal } else { none }

  if @box.text is none { return }
  before = copy @made
  @refusal = none
  @box.settle(edit @made, occasion)
  @record(before)
}

pub type Move =
  | choose(Tool)
  | choose_spot(Spot)
  | drop_leg(Crab, foot: Spot)
  | erase(Spot)
  | change(Change)
  | start_over
  | undo
  | redo

pub fn Bench.make(edit self, move: Move) {
  spec is_fresh_start = move is :start_over | :undo | :redo
  spec ready = with_title_set(old self)
  spec start = ready.made

  // A refused move leaves nothing new to undo.
  claim if @refusal is not none { @made == start and @tool == old @tool }

  // Each edit is one step for Undo, and nothing else is.
  claim match move {
    :undo => @made == undone(ready.history, start)
    :redo => @made == redone(ready.history, start)
    else => @is_one_step_from(ready)
  }

  claim if move == :start_over { @made == Draft() }
  claim if move is :choose(tool) { @made == start and @tool == tool }

  // No other move loses what's in the box, or sets a title that doesn't fit.
  claim if is_fresh_start {
    @box.shown(@made) == @made.drawn.title
  } else if (old @box).fault(old @made) is none {
    @made.drawn.title == unicode.trim((old @box).shown(old @made))
  } else {
    @box == old @box and @made.drawn.title == old @made.drawn.title
  }

  // An edit is made if it keeps the rules, and is otherwise refused with a rule that it breaks.
  claim if ready.asked_for(move) is some(change) {
    @refusal == draft.changed(start.drawn, change).fault()
      and (@refusal is not none or @made.drawn == draft.changed(start.drawn, change))
  }

  @settle_box(if move is :start_over | :undo | :redo { :fresh_start } else { :pause })
  @refusal = none
  match move {
    :choose(tool) => @tool = tool
    :choose_spot(_) | :drop_leg(_, _) | :erase(_) | :change(_) => @draw(move)
    :start_over => @replace_draft(Draft())
    :undo => @history.undo(edit @made)
    :redo => @history.redo(edit @made)
  }
}

// Puts another seabed in the draft's place, or returns false if the maker has to be asked first.
// `given_up` is the draft that the maker has agreed to lose, if any.
pub fn Bench.adopt(edit self, other: Draft, given_up: Draft?) -> Bool {
  spec ready = with_title_set(old self)
  spec start = ready.made

  claim result == (given_up == start or not start.is_lost_to(other))
  claim @made == if result { other } else { start }
  claim @refusal is none and @is_one_step_from(ready)

  // Another seabed costs the maker no crab, leg, ring, rank or title, unless that was agreed to for
  // this very draft.
  claim if given_up != start { is_all_in(start.drawn, @made.drawn) }

  @settle_box(:pause)
  @refusal = none
  if given_up != @made and @made.is_lost_to(other) { return false }
  @replace_draft(other)
  true
}

fn Bench.draw(edit self, move: Move) {
  if @asked_for(move) is some(change) {
    before = copy @made
    @made.apply(change) catch fault { @refusal = fault }
    @record(before)
  } else if move is :choose_spot(at) and @made.drawn.piece_at(at) is some(:body(crab)) {
    @tool = :crab(crab)
  }
}

fn Bench.replace_draft(edit self, take other: Draft) {
  @tool = :nothing
  before = replace(edit @made, other)
  @record(before)
}

fn Bench.record(edit self, take before: Draft) {
  if @made != before { @history.record(before) }
}

// One Undo leads back to the earlier draft, or else nothing has changed and there's no new step.
spec fn Bench.is_one_step_from(self, earlier: Bench) -> Bool {
  if @made == earlier.made {
    identical(@history, earlier.history)
  } else {
    undone(@history, @made) == earlier.made
  }
}

spec fn settled(box: Typing, made: Draft, occasion: Occasion) -> (Typing, Draft) {
  var later_box = copy box, later = copy made
  later_box.settle(edit later, occasion)
  (later_box, later)
}

spec fn with_title_set(bench: Bench) -> Bench {
  var later = copy bench
  later.settle_box(:pause)
  later
}

spec fn is_all_in(earlier: Sketch, later: Sketch) -> Bool {
  (earlier.title == "" or earlier.title == later.title)
    and (earlier.stands.is_empty() or earlier.stands == later.stands)
    and (every leg in earlier.legs { later.legs.has(leg) })
    and every ring in earlier.rings { later.rings.has(ring) }
}

spec fn undone(history: History<Draft>, made: Draft) -> Draft {
  var steps = copy history, earlier = copy made
  steps.undo(edit earlier)
  earlier
}

spec fn redone(history: History<Draft>, made: Draft) -> Draft {
  var steps = copy history, later = copy made
  steps.redo(edit later)
  later
}

fn Bench.asked_for(self, move: Move) -> Change? {
  drawn = @made.drawn
  match move {
    :choose_spot(at) => @change_at(at)
    :drop_leg(crab, foot) => {
      if drawn.piece_at(foot) is some(:body(own) | :foot(own)) and own == crab { return none }
      :stretch((try drawn.stand_of(crab)).leg_to(foot))
    }
    :erase(at) => removal(try drawn.piece_at(at), at)
    :change(change) => change
    else => none
  }
}

// A tool takes away what's its own, and never another's. A body is only ever chosen.
fn Bench.change_at(self, at: Spot) -> Change? {
  piece = @made.drawn.piece_at(at)
  if @tool is :crab(crab) and @made.drawn.stand_of(crab) is none {
    return :stand(Stand { crab, at })
  }

  if piece is some(:body(_)) { return none }
  match @tool {
    :nothing => removal(try piece, at)
    :ring => if piece == :ring { :remove_ring(at) } else { :add_ring(at) }
    :crab(crab) if piece == :foot(crab) => :lift(at)
    :crab(crab) => :stretch((try @made.drawn.stand_of(crab)).leg_to(at))
  }
}

fn removal(piece: Piece, at: Spot) -> Change {
  match piece {
    :body(crab) => :remove(crab)
    :foot(_) => :lift(at)
    :ring => :remove_ring(at)
  }
}

// The spots at which the tool could add something.
pub fn Bench.openings(self) -> List<Spot> {
  grid.all_spots(@made.drawn.size).filter(at => {
    change = @change_at(at) else return false
    (change is :stand(_) | :stretch(_) | :add_ring(_))
      and draft.changed(@made.drawn, change).fault() is none
  })
}
