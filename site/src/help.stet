// The rules, for the player.
import widgets/dialog
import widgets/shortcuts
import ./game
import ./keys
import ./workshop

pub view Help(on.close) {
  <dialog.Dialog class="help" aria-label="How to play" on.close={on.close()}>
    <header>
      <h2>"How to play"</h2>
      <button class="ghost" on.click={on.close()}>"Close"</button>
    </header>
    <p>"Spider crabs have piled up, and all you can see is their bodies and their feet."</p>
    <ol>
      <li>
        <strong>"Give every foot to a crab. "</strong>
        "The numbers on a shell are the lengths of its legs, in steps. A leg runs straight along a "
        "row, a column or a diagonal, and never over a body or another foot."
      </li>
      <li>
        <strong>"Mind the rings. "</strong>
        "Legs cross at every ring, and the ring has the color and the sign of the crab on top. "
        "Legs may cross elsewhere too."
      </li>
      <li>
        <strong>"Rank the crabs. "</strong>
        "A taller crab passes over a shorter one at every crossing. If the rings go round in a "
        "circle, a leg is wrong."
      </li>
    </ol>
    <p>
      "Choose a crab and then a foot, or drag from the crab to the foot. A chosen crab takes "
      "another's foot if it can. If it can't, you're told why, and the foot stays with its owner."
    </p>
    <p>
      "To lift a leg, choose its foot while its own crab is chosen, or while no crab is. Each "
      "seabed has one answer, and none takes a guess."
    </p>
    if not workshop.is_open {
      <shortcuts.Sheet class="wide-only" commands={keys.commands(game.attempt.seabed.crabs())}/>
    }
    <WorkshopHelp/>
  </dialog.Dialog>
}

view WorkshopHelp() {
  <h3>"Making a seabed"</h3>
  <p>
    "Choose Make a seabed under Seabeds, or Change this seabed once you've finished one. In the "
    "workshop you draw the answer, and your one draft is saved as you go. The grid can be 7 to 12 "
    "wide, and dashed circles show where whatever you've chosen could go."
  </p>
  <ol>
    <li>
      <strong>"Stand the crabs. "</strong>
      "Choose a crab and then a spot. No body or foot can stand right beside a body. Remove takes "
      "away the chosen crab, with its legs."
    </li>
    <li>
      <strong>"Stretch their legs. "</strong>
      "With a crab chosen, choose a spot for a foot, or drag there from its body. Choose the foot "
      "again to lift the leg. A crab has up to six legs, 2 to 7 steps long."
    </li>
    <li>
      <strong>"Rank them, and ring some crossings. "</strong>
      "Choose Ring and then a crossing, or a ring to remove it. It takes the color of the tallest "
      "crab there, and can't go directly above, below or beside a body."
    </li>
    <li>
      <strong>"Make it fair. "</strong>
      "After each edit the workshop says what's missing. Once hints can find your whole answer, "
      "Play it, or Copy link for a friend."
    </li>
  </ol>
  <p>
    "To name your seabed, type up to 20 characters in the Title box, and press Enter or leave the "
    "box. Whoever opens your link sees that title. There's no link while it's too long."
  </p>
  <p class="wide-only">
    "On the grid, the arrow keys move, Enter or Space chooses the spot, and Delete removes what's there."
  </p>
  if workshop.is_open {
    <shortcuts.Sheet class="wide-only" commands={keys.workshop_commands()}/>
  }
}
