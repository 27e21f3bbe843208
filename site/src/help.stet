// The dialog that explains the game.
import widgets/dialog
import widgets/shortcuts
import ./toolbar

pub view Help(on.close) {
  <dialog.Dialog class="help" aria-label="How to play" on.close={on.close()}>
    <h2 tabindex="-1" autofocus>"How to play"</h2>
    <p>
      "Click or drag from notch to notch to stretch one wire across the hoop. You can come back to a "
      "notch as often as you like, for as long as the spool lasts."
    </p>
    <p>"Each hole shows the largest circle that fits through it, in millimeters."</p>
    <ul>
      <li class="leak">"A dashed red circle would leak a bead that you have to keep."</li>
      <li class="pass">
        "A green one lets only the smaller beads through. You need at least one."
      </li>
      <li class="block">"A gray one holds back both sizes, which does no harm."</li>
    </ul>
    <p>
      "Then shake. A sieve is judged on all its holes, so a lucky shake won't hide a leak. The less "
      "wire you use, the more stars you earn."
    </p>
    <h3>"Keys"</h3>
    <p>"Tab to the rim, go round it with the arrow keys, and tie the wire with Enter."</p>
    <shortcuts.Sheet commands={toolbar.commands}/>
    <footer><button class="primary" on.click={on.close()}>"Back to the bench"</button></footer>
  </dialog.Dialog>
}
