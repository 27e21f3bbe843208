// The dialog that explains the game.
import widgets/dialog
import widgets/shortcuts
import ./shelf { most_orders }
import ./toolbar

pub view Help(on.close) {
  <dialog.Dialog class="help" aria-label="How to play" on.close={on.close()}>
    <h2 tabindex="-1" autofocus>"How to play"</h2>
    <p>
      "Click or drag from notch to notch to stretch one wire across the hoop. You can come back to a "
      "notch as often as you like, for as long as the spool lasts."
    </p>
    <p>"Each hole shows the largest circle that fits through it, in millimeters."</p>
    <ul>
      <li class="leak">"A dashed red circle would leak a bead that you have to keep."</li>
      <li class="pass">
        "A green one lets only the smaller beads through. You need at least one."
      </li>
      <li class="block">"A gray one holds back both sizes, which does no harm."</li>
    </ul>
    <p>
      "Then shake. A sieve is judged on all its holes, so a lucky shake won't hide a leak. The less "
      "wire you use, the more stars you earn."
    </p>
    <h3>"Your own orders"</h3>
    <p>
      "Press New order to choose the beads, the hoops and the spool. You can keep {most_orders}. The form starts "
      "from the order in hand if it's yours, and Delete removes it."
    </p>
    <p>
      "The first fill sets an order's best weave, and one with less wire replaces it. Hint and the stars go by "
      "that weave, so your stars can fall when someone beats it."
    </p>
    <p>
      "Change spool gives an order more wire or less, so long as that's enough for what's strung and for the best "
      "weave. The stars then go by the new spool. Nothing else about an order can be edited."
    </p>
    <p>
      "Once there's a best weave, Share gives you a link to send. It adds the order to your friend's, unstrung. "
      "If they use less wire, their link brings you the new best weave, and leaves your wire and record alone."
    </p>
    <h3>"Keys"</h3>
    <p>"Tab to the rim, go round it with the arrow keys, and tie the wire with Enter."</p>
    <shortcuts.Sheet commands={toolbar.commands}/>
    <footer><button class="primary" on.click={on.close()}>"Back to the bench"</button></footer>
  </dialog.Dialog>
}
