// The dialog in which a player writes an order of their own.
import calls
import widgets/dialog
import ./bead_picture { Swatch }
import ./bench
import ./design { Beads, Draft, Flaw, glasses, notch_counts }
import ./desk
import ./fields { whole_number }
import ./ticket
import ./wording

// What the form starts from, unless the order in hand is the player's own.
const example = Draft {
  title: "",
  beads: [Beads { count: 3, mm: 32 }, Beads { count: 9, mm: 14 }],
  hoops: [8],
  spool_mm: 600,
}

data TypedBeads { count: Text, mm: Text }
data Typed { title: Text, beads: List<TypedBeads>, hoops: List<Int>, spool_mm: Text }

pub view OrderForm(on.close) {
  var start: Draft = bench.order.design else example
  var size_count: Int = @start.beads.size

  fn submit(typed: Typed) {
    write(typed)
    ticket.focus_title()
    on.close()
  }

  <dialog.Dialog class="order-form" aria-label="New order" on.close={on.close()}>
    <h2>"New order"</h2>
    // allow(unchecked-edit): this only ever adds an order, and replaces nothing.
    <form on.submit={submit(form)}>
      <label>"Title" <input name="title" value={@start.title} autocomplete="off"/></label>
      <label>
        "Sizes of bead"
        <select value={edit @size_count}>
          <option value="2">"Two, on one sieve"</option>
          <option value="3">"Three, on two sieves"</option>
        </select>
      </label>
      <fieldset name="beads">
        <legend>"Beads, from the largest down"</legend>
        for lot in 0..@size_count {
          beads = @start.beads.get(lot)
          <div class="lot">
            <Swatch class="swatch" glass={glasses[lot]} scale={1.0 - 0.2 * F64(lot)}/>
            <label>
              "Size {lot + 1} in mm"
              <input
                name="beads[{lot}].mm"
                inputmode="numeric"
                value={beads.map(it => "{it.mm}") else ""}
              />
            </label>
            <label>
              <span>"How many"<span class="sr-only">" of size {lot + 1}"</span></span>
              <input
                name="beads[{lot}].count"
                inputmode="numeric"
                value={beads.map(it => "{it.count}") else ""}
              />
            </label>
          </div>
        }
        <small>
          "Each size is {design.narrowest_mm} to {design.widest_mm} mm, with 1 to {design.most_beads} beads."
        </small>
      </fieldset>
      <div class="hoops">
        for level in 0..@size_count - 1 {
          <label>
            "{wording.capitalized(wording.place_name(level, @size_count - 1))}'s notches"
            <select name="hoops" value="{@start.hoops.get(level) else example.hoops[0]}">
              for notches in notch_counts { <option value="{notches}">"{notches}"</option> }
            </select>
          </label>
        }
      </div>
      <label>
        "Spool in mm"
        <input name="spool_mm" inputmode="numeric" value="{@start.spool_mm}"/>
      </label>
      <footer>
        <button type="button" on.click={on.close()}>"Cancel"</button>
        <button class="primary">"Write the order"</button>
      </footer>
    </form>
  </dialog.Dialog>
}

// A refusal is shown at the field that has to change.
fn write(typed: Typed) {
  draft = Draft {
    title: typed.title,
    beads: List.filled_by(typed.beads.size, lot => Beads {
      mm: whole_number(typed.beads[lot].mm) else fail refusal(:width(lot)),
      count: whole_number(typed.beads[lot].count) else fail refusal(:count(lot)),
    }),
    hoops: typed.hoops,
    spool_mm: whole_number(typed.spool_mm) else fail refusal(:spool),
  }

  approved = design.approve(draft) catch flaw { fail refusal(flaw) }
  desk.write_order(approved) catch rejection {
    fail calls.invalid(wording.explain_rejection(rejection))
  }
}

fn refusal(flaw: Flaw) -> calls.CallError {
  field: Text? = match flaw {
    :title => "title"
    :width(lot) | :not_smaller(lot) | :too_close(lot, _, _, _) => "beads[{lot}].mm"
    :count(lot) => "beads[{lot}].count"
    :too_bulky(_) => "beads"
    :spool => "spool_mm"
    :shape | :notches => none
  }

  calls.invalid(wording.explain_flaw(flaw), field: field)
}
