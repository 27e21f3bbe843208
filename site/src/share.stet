// The dialog that shows the link to the own order that's in hand.
import browser
import router
import widgets/dialog
import ./bench
import ./design { Design }
import ./link

pub view Share(design: Design, on.close) {
  live fragment = link.fragment_for(design, bench.order.best_weaves)
  live address = "{window.origin}{router.url.cut('#').0}#{@fragment}"
  var notice = ""

  action copy_link() {
    skip if running

    is_copied = await Clipboard.write(@address)
    @notice = if is_copied {
      "Copied."
    } else {
      "This browser wouldn't copy it, so copy it from the box."
    }
  }

  // This is drawn inside the ticket, which is light, so it has to ask for the page's dark again.
  <dialog.Dialog class="share dark" aria-label="Share this order" on.close={on.close()}>
    <h2>"Dare a friend"</h2>
    <p>
      "This link carries “{design.title}” and its best weave, which takes "
      "{bench.order.best_weave_mm()} mm of wire."
    </p>
    <label>"Link" <textarea readonly value={@address}></textarea></label>
    <p class="notice" role="status">{@notice}</p>
    <footer>
      <button on.click={on.close()}>"Close"</button>
      <button class="primary" autofocus on.click={copy_link()}>"Copy the link"</button>
    </footer>
  </dialog.Dialog>
}
