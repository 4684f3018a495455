// What the workshop makes of the draft, and the ways to share one that's fair.
import browser
import icons { Icon }
import router
import widgets/toasts
import ./game
import ./link
import ./place { Place }
import ./workshop
import ./workshop_words

pub view VerdictCard() {
  <section class="verdict-card" class.fair={workshop.verdict is :fair(_)}>
    <p role="status">{workshop_words.sum_up(workshop.verdict)}</p>
    if workshop.verdict is :fair(_) {
      <Sharing at={:homemade(link.code_of(workshop.tangle.seabed))}/>
    }
  </section>
}

view Sharing(at: Place) {
  live title = workshop.box_title
  live is_too_long = workshop.box_fault is not none

  // The site may be served from any folder.
  live address = "{window.origin}{router.url.cut('?').0}{game.address_of(at, title: @title)}"

  action copy_link() {
    skip if running

    was_copied = await Clipboard.write(@address)
    toasts.show(
      if was_copied {
        "The link is copied."
      } else {
        "This browser wouldn't copy it. Copy it from the box."
      }
    )
  }

  <div class="sharing">
    <button class="primary" disabled={@is_too_long} on.click={game.go_to(at, title: @title)}>
      <Icon name={icons.play}/>"Play"
    </button>
    <button class="glass" disabled={@is_too_long} on.click={copy_link()}>
      <Icon name={icons.link}/>"Copy link"
    </button>
    if not @is_too_long {
      <input class="glass" readonly aria-label="The link" value={@address}/>
    }
  </div>
}
