// Opens the link that the page was loaded from, or that's pasted into its address.
import router
import widgets/dialog
import ./design { Flaw }
import ./desk
import ./link { Unreadable }
import ./shelf { Rejection }
import ./ticket
import ./wording

// Why the last link was refused.
var reason: Text? = none

task open_link {
  restart on router.fragment()

  fragment = router.fragment()
  if fragment.is_empty() { return }
  @reason = refusal_after_opening(fragment)
  router.replace(Href.on_this_site(router.url.cut('#').0) else "/")
}

fn refusal_after_opening(fragment: Str) -> Text? {
  {
    (design, weaves) = link.read(fragment)
    desk.receive_order(design, weaves)
  } catch error {
    return match error {
      Unreadable(_) => "It can't be read, and may have been cut short or changed."
      Flaw(flaw) => "Its order isn't one that can be written. {wording.explain_flaw(flaw)}"
      Rejection(rejection) => wording.explain_rejection(rejection)
    }
  }

  none
}

// The focus would otherwise go back to a notch or a tool, which a second Enter would press.
fn dismiss() {
  @reason = none
  ticket.focus_title()
}

pub view LinkRefusal() {
  if @reason is some(reason) {
    <dialog.AlertDialog
      class="link-refusal"
      aria-labelledby="link-refusal-title"
      aria-describedby="link-refusal-reason"
      on.close={dismiss()}
    >
      <h2 id="link-refusal-title">"That link was refused"</h2>
      <p id="link-refusal-reason">{reason}</p>
      <footer>
        <button class="primary" on.click={dismiss()}>"Back to the bench"</button>
      </footer>
    </dialog.AlertDialog>
  }
}
