// The rules, for the player.
import widgets/dialog
import widgets/shortcuts
import ./game
import ./keys

pub view Help(on.close) {
  <dialog.Dialog class="help" aria-label="How to play" on.close={on.close()}>
    <header>
      <h2>"How to play"</h2>
      <button class="ghost" on.click={on.close()}>"Close"</button>
    </header>
    <p>"Spider crabs have piled up, and all you can see is their bodies and their feet."</p>
    <ol>
      <li>
        <strong>"Give every foot to a crab. "</strong>
        "The numbers on a shell are the lengths of its legs, in steps. A leg runs straight along a "
        "row, a column or a diagonal, and never over a body or another foot."
      </li>
      <li>
        <strong>"Mind the rings. "</strong>
        "Legs cross at every ring, and the ring has the color and the sign of the crab on top. "
        "Legs may cross elsewhere too."
      </li>
      <li>
        <strong>"Rank the crabs. "</strong>
        "A taller crab passes over a shorter one at every crossing. If the rings go round in a "
        "circle, a leg is wrong."
      </li>
    </ol>
    <p>
      "Choose a crab and then a foot, or drag from the crab to the foot. A chosen crab takes "
      "another's foot if it can. If it can't, you're told why, and the foot stays with its owner."
    </p>
    <p>
      "To lift a leg, choose its foot while its own crab is chosen, or while no crab is. Each "
      "seabed has one answer, and none takes a guess."
    </p>
    <shortcuts.Sheet class="wide-only" commands={keys.commands(game.attempt.seabed.crabs())}/>
  </dialog.Dialog>
}
