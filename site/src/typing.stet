// What's typed in the title's box, and when it becomes the draft's title.
import unicode
import ./draft { Draft }
import ./sketch { Fault, Sketch }
import ./titles { Title }

// These are all the times at which typed text is set or cleared. Once it's either, the box shows
// the draft's title.
// - `pause` is Enter, leaving the box, hiding the tab, or any move but the three below.
// - `fresh_start` is Undo, Redo, Start over, a reload, or leaving the workshop.
// - `missed_edit` is finding out at one of those that another tab has changed the draft.
pub table Occasion | if_it_fits: Fate | if_too_long: Fate {
  pause            | :set             | :kept
  fresh_start      | :set             | :cleared
  missed_edit      | :cleared         | :kept
}

pub type Fate = set | kept | cleared

// There's no `text` unless something has been typed since the box was last set or cleared.
pub data Typing { text: Text? = none }

pub fn Typing.shown(self, made: Draft) -> Text { @text else made.drawn.title }

// Why the text in the box can't be the title.
pub fn Typing.fault(self, made: Draft) -> Fault? { draft.retitled(made.drawn, try @text).fault() }

// The title for a link, which is the box's even before it's set.
pub fn Typing.title(self, made: Draft) -> Title? {
  claim if @fault(made) is none { (result else "") == unicode.trim(@shown(made)) }

  Title.of(unicode.trim(@shown(made)))
}

pub fn Typing.settle(edit self, edit made: Draft, occasion: Occasion) {
  spec wanted = Sketch { ..(old made).drawn, title: unicode.trim((old self).shown(old made)) }

  claim if wanted.is_lawful() {
    @text is none and made.drawn == if occasion == :missed_edit { old made.drawn } else { wanted }
  } else {
    made == old made and @text == if occasion == :fresh_start { none } else { old @text }
  }

  text = copy @text else return
  fate = if @fault(made) is none { occasion.if_it_fits } else { occasion.if_too_long }
  if fate == :set {
    made.retitle(text) catch _ { panic("a title that fits was refused") }
  }

  if fate != :kept { @text = none }
}
