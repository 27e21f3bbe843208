// The dialog that changes the spool of the own order that's in hand.
import calls
import widgets/dialog
import ./bench
import ./design { longest_spool_mm, shortest_spool_mm }
import ./desk
import ./fields { whole_number }
import ./shelf { SpoolRefusal }
import ./wording

data Typed { spool_mm: Text }

pub view SpoolForm(on.close) {
  var start_mm = bench.order.spool_mm

  fn submit(typed: Typed) {
    spool_mm = whole_number(typed.spool_mm) else fail refusal(:out_of_range)
    desk.change_spool(spool_mm) catch reason { fail refusal(reason) }
    on.close()
  }

  // This is drawn inside the ticket, which is light, so it has to ask for the page's dark again.
  <dialog.Dialog class="spool-form dark" aria-label="Change spool" on.close={on.close()}>
    <h2>"Change spool"</h2>
    <p>
      "Choose {shortest_spool_mm} to {longest_spool_mm} mm. The order keeps its wire, its record and its best weave."
    </p>
    // allow(unchecked-edit): the shelf finds an order by its old spool too, so a stale form fails.
    <form on.submit={submit(form)}>
      <label>
        "Spool in mm"
        <input name="spool_mm" inputmode="numeric" autocomplete="off" value="{@start_mm}"/>
      </label>
      <footer>
        <button type="button" on.click={on.close()}>"Cancel"</button>
        <button class="primary">"Use this spool"</button>
      </footer>
    </form>
  </dialog.Dialog>
}

fn refusal(reason: SpoolRefusal) -> calls.CallError {
  calls.invalid(wording.explain_spool_refusal(reason), field: "spool_mm")
}
