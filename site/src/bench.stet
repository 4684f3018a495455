// What each of the maker's moves does.
import unicode
import extra/undo { History }
import ./draft { Change, Draft }
import ./grid { Spot }
import ./seabed { Crab }
import ./sketch { Fault, Piece, Sketch, Stand }
import ./titles { Title }

// What choosing a spot puts there. A crab's tool stands it, and from then on stretches its legs.
pub type Tool = nothing | crab(Crab) | ring

// `refusal` is a reply to the last move, which lasts until the next. `typed` is text in the title's
// box that hasn't been set.
pub type Bench {
  pub readonly made: Draft,
  pub readonly tool: Tool = :nothing,
  pub readonly refusal: Fault? = none,
  pub readonly typed: Text? = none,
  pub readonly history: History<Draft> = History<Draft>.new(),
}
  claim @history.max_steps > 0

pub fn Bench.new(take made: Draft) -> Bench {
  claim result.made == made and not result.history.can_undo() and not result.history.can_redo()

  Bench { made }
}

pub fn Bench.box_text(self) -> Text { @typed else @made.drawn.title }

// Why the text in the box can't be the title.
pub fn Bench.box_fault(self) -> Fault? { draft.changed(@made.drawn, :retitle(try @typed)).fault() }

// The title for a link, which is the box's even before it's set.
pub fn Bench.box_title(self) -> Title? {
  claim if @box_fault() is none { (result else "") == unicode.trim(@box_text()) }

  Title.of(unicode.trim(@box_text()))
}

pub fn Bench.type_title(edit self, take text: Text) {
  claim identical(self, Bench { ..old self, typed: old text })

  @typed = text
}

pub fn Bench.reset_box(edit self) { @typed = none }

// Makes the text in the box the draft's title, if it fits.
fn Bench.set_title(edit self) {
  spec start = old @made
  spec wanted = Sketch { ..start.drawn, title: unicode.trim((old self).box_text()) }

  claim if wanted.is_lawful() {
    @made.drawn == wanted and @typed is none and @tool == old @tool
  } else {
    identical(self, old self)
  }

  // That's one step for Undo.
  claim if @made == start {
    identical(@history, old @history)
  } else {
    undone(@history, @made) == start
  }

  text = copy @typed else return
  before = copy @made
  @made.apply(:retitle(text)) catch _ { return }
  @typed = none
  if @made != before { @history.record(before) }
}

// If another tab has edited the draft, Undo here would erase its edits, so the history goes. What's
// being typed stays.
pub fn Bench.catch_up(edit self, saved: Draft) {
  claim @made == saved and @typed == old @typed

  if saved != @made { self = Bench { made: saved, typed: @typed } }
}

// `given_up` is the draft that the maker has agreed to lose, if any.
pub type Move =
  | choose(Tool)
  | choose_spot(Spot)
  | drop_leg(Crab, foot: Spot)
  | erase(Spot)
  | change(Change)
  | set_title
  | adopt(Draft, given_up: Draft?)
  | start_over
  | undo
  | redo

// Every move begins by setting the title, which is a step of its own.
pub fn Bench.make(edit self, move: Move) {
  spec ready = with_title_set(old self)
  spec start = ready.made

  // A refused move leaves nothing new to undo.
  claim if @refusal is not none { @made == start and @tool == old @tool }

  // Each edit is one step for Undo, and nothing else is.
  claim if move is not (:undo | :redo) {
    if @made == start {
      identical(@history, ready.history)
    } else {
      undone(@history, @made) == start
    }
  }

  claim if move == :undo { @made == undone(ready.history, start) }
  claim if move == :redo { @made == redone(ready.history, start) }
  claim if move == :start_over { @made == Draft() }
  claim if move is :adopt(other, given_up) {
    @made == if given_up == start or not start.is_lost_to(other) { other } else { start }
  }

  claim if move is :choose(tool) { @made == start and @tool == tool }

  // Another seabed costs the maker no crab, leg, ring, rank or title, unless that was agreed to for
  // this very draft.
  claim if move is :adopt(_, given_up) and given_up != start { is_all_in(start.drawn, @made.drawn) }

  // No move but these loses what's in the box, or sets a title that doesn't fit.
  claim if move is :undo | :redo | :start_over {
    @box_text() == @made.drawn.title
  } else if move is not (:adopt(_, _) | :change(:retitle(_))) {
    if (old self).box_fault() is none {
      @made.drawn.title == unicode.trim((old self).box_text())
    } else {
      @typed == old @typed and @made.drawn.title == old @made.drawn.title
    }
  }

  // An edit is made if it keeps the rules, and is otherwise refused with a rule that it breaks.
  claim if ready.asked_for(move) is some(change) {
    @refusal == draft.changed(start.drawn, change).fault()
      and (@refusal is not none or @made.drawn == draft.changed(start.drawn, change))
  }

  @set_title()
  if move is :undo | :redo | :start_over { @reset_box() }
  before = copy @made
  @refusal = none
  if @asked_for(move) is some(change) {
    @made.apply(change) catch fault { @refusal = fault }
  } else {
    match move {
      :choose(tool) => @tool = tool
      :choose_spot(at) => if @made.drawn.piece_at(at) is some(:body(crab)) { @tool = :crab(crab) }
      :adopt(other, given_up) => {
        if given_up == @made or not @made.is_lost_to(other) { (@made, @tool) = (other, :nothing) }
      }
      :start_over => (@made, @tool) = (Draft(), :nothing)
      :undo => @history.undo(edit @made)
      :redo => @history.redo(edit @made)
      :drop_leg(_, _) | :erase(_) | :change(_) | :set_title => {}
    }
  }

  if move is not (:undo | :redo) and @made != before { @history.record(before) }
}

spec fn with_title_set(bench: Bench) -> Bench {
  var later = copy bench
  later.set_title()
  later
}

spec fn is_all_in(earlier: Sketch, later: Sketch) -> Bool {
  (earlier.title == "" or earlier.title == later.title)
    and (earlier.stands.is_empty() or earlier.stands == later.stands)
    and (every leg in earlier.legs { later.legs.has(leg) })
    and every ring in earlier.rings { later.rings.has(ring) }
}

spec fn undone(history: History<Draft>, made: Draft) -> Draft {
  var steps = copy history, earlier = copy made
  steps.undo(edit earlier)
  earlier
}

spec fn redone(history: History<Draft>, made: Draft) -> Draft {
  var steps = copy history, later = copy made
  steps.redo(edit later)
  later
}

fn Bench.asked_for(self, move: Move) -> Change? {
  drawn = @made.drawn
  match move {
    :choose_spot(at) => @change_at(at)
    :drop_leg(crab, foot) => {
      if drawn.piece_at(foot) is some(:body(own) | :foot(own)) and own == crab { return none }
      :stretch((try drawn.stand_of(crab)).leg_to(foot))
    }
    :erase(at) => removal(try drawn.piece_at(at), at)
    :change(change) => change
    else => none
  }
}

// A tool takes away what's its own, and never another's. A body is only ever chosen.
fn Bench.change_at(self, at: Spot) -> Change? {
  piece = @made.drawn.piece_at(at)
  if @tool is :crab(crab) and @made.drawn.stand_of(crab) is none {
    return :stand(Stand { crab, at })
  }

  if piece is some(:body(_)) { return none }
  match @tool {
    :nothing => removal(try piece, at)
    :ring => if piece == :ring { :remove_ring(at) } else { :add_ring(at) }
    :crab(crab) if piece == :foot(crab) => :lift(at)
    :crab(crab) => :stretch((try @made.drawn.stand_of(crab)).leg_to(at))
  }
}

fn removal(piece: Piece, at: Spot) -> Change {
  match piece {
    :body(crab) => :remove(crab)
    :foot(_) => :lift(at)
    :ring => :remove_ring(at)
  }
}

// The spots at which the tool could add something.
pub fn Bench.openings(self) -> List<Spot> {
  grid.all_spots(@made.drawn.size).filter(at => {
    change = @change_at(at) else return false
    (change is :stand(_) | :stretch(_) | :add_ring(_))
      and draft.changed(@made.drawn, change).fault() is none
  })
}
