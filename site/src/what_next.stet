// What a finished seabed offers, and the question that's asked before it replaces the draft.
import browser
import widgets/dialog
import ./game
import ./workshop

// The focus goes to the row and not to a button, which the key that made the last move would press.
pub view WhatNext() {
  var is_asking = false
  var was_pressed_low = false

  fn change_seabed(is_agreed: Bool) {
    @is_asking = not workshop.start_from(game.attempt, game.title, is_agreed)
  }

  // A new address doesn't scroll to the top while a dialog is open.
  action replace_draft() {
    skip if running

    @is_asking = false
    await next_draw()
    change_seabed(is_agreed: true)
  }

  <div
    class="row"
    role="group"
    aria-label="Solved"
    tabindex="-1"
    on.mount={element.focus(prevent_scroll: game.holds_still)}
  >
    <button class="primary" on.click={game.go_on()}>"Next seabed"</button>
    <button class="ghost" on.click={game.toggle_finale()}>
      if game.shows_finale { "See the tangle" } else { "Watch them go" }
    </button>
    <button
      class="ghost"
      on.click={
        @was_pressed_low = event.client_y > F64(Window.size().1) / 2.0
        change_seabed(is_agreed: false)
      }
    >
      "Change this seabed"
    </button>
  </div>
  if @is_asking {
    <Question
      is_raised={@was_pressed_low}
      on.keep={@is_asking = false}
      on.replace={replace_draft()}
    />
  }
}

// The buttons would be just below the window's middle, so they're raised clear of a finger that's
// in its lower half. Replace it also ignores the rest of a double click, since it may have asked
// again.
view Question(is_raised: Bool, on.keep, on.replace) {
  <dialog.AlertDialog aria-labelledby="question" aria-describedby="stakes" on.close={on.keep()}>
    <div class="question" class.raised={is_raised}>
      <h2 id="question">"Replace your draft?"</h2>
      <p id="stakes">
        "The workshop has one draft, and this seabed would take "
        if workshop.title is some(title) {
          "the place of “" <bdi>{title}</bdi> "”."
        } else {
          "its place."
        }
      </p>
      <div class="row">
        <button class="primary" autofocus on.click={on.keep()}>"Keep my draft"</button>
        <button class="danger" on.click={if event.click_count < 2 { on.replace() }}>
          "Replace it"
        </button>
      </div>
    </div>
  </dialog.AlertDialog>
}
