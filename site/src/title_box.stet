// The workshop's box for a title. typing.stet says what each occasion does with its text.
import ./workshop
import ./workshop_words

pub view TitleBox() {
  // A phone may drop a hidden tab without a word.
  task hear_hiding {
    loop {
      await Window.wait_for(["visibilitychange"])
      workshop.settle_box(:pause)
    }
  }

  // The field hears nothing of a reload, or of a visit to another site, from which Back may return.
  task hear_leaving {
    loop {
      await Window.wait_for(["pagehide"])
      workshop.settle_box(:fresh_start)
    }
  }

  <div class="title-box">
    <label>
      "Title"
      <input
        class="glass"
        dir="auto"
        autocomplete="off"
        aria-invalid={workshop.box_fault is not none}
        aria-describedby={if workshop.box_fault is not none { "title-reason" }}
        value={workshop.box_text}
        on.input={workshop.type_title(value)}
        on.keydown={if event.key == "Enter" { workshop.settle_box(:pause) }}
        on.blur={workshop.settle_box(:pause)}
      />
    </label>
    if workshop.box_fault is some(fault) {
      <small id="title-reason" role="alert">{workshop_words.refusal(fault, workshop.drawn)}</small>
    }
  </div>
}
