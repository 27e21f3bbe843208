// The order, as it's pinned up beside the bench, and the spool that goes with it.
import ./bead_picture { Swatch }
import ./bench
import ./order { Order }
import ./rating { max_stars }
import ./saves
import ./stars { Stars }
import ./wording

pub view Ticket(order: Order, children: view()) {
  <article class="ticket light" class.own={order.design is not none}>
    <h2 id="order-title" tabindex="-1">{order.title}</h2>
    <p class="note">{order.note}</p>
    <ul>
      for level, lot in order.lots key level {
        verb = if level < order.hoops.size { "Keep on" } else { "Drop into" }
        <li>
          <Swatch
            class="swatch"
            glass={lot.glass}
            scale={F64(lot.width) / F64(order.lots[0].width)}
          />
          <div>
            <b>
              "{lot.count} {lot.glass.name}, "
              <span class="width">"{wording.mm(lot.width)} mm"</span>
            </b>
            <small>"{verb} the {wording.place_name(level, order.hoops.size)}"</small>
          </div>
        </li>
      }
    </ul>
    if saves.entry_of(order).record_mm is some(record_mm) {
      <p class="stamp">"Filled with {record_mm} mm"</p>
    }
    children()
  </article>
}

// On a phone, this also scrolls up to the order from the list of the player's own.
pub fn focus_title() { Window.focus("order-title") }

pub view Spool() {
  live spool_mm = bench.order.spool_mm
  live left_mm = bench.job.left_mm()

  <section class="spool" aria-label="The spool">
    <p class="left"><b>"{@left_mm} mm"</b> " of wire left, out of {@spool_mm}"</p>
    <div class="reel" aria-hidden="true">
      <div class="coil" style.width="{@left_mm * 100 / @spool_mm}%"></div>
    </div>
    if bench.order.has_best_weave() {
      <ul class="targets">
        for stars in 2..=max_stars {
          spare_mm = @spool_mm - rating.limit_mm(bench.order, stars)
          <li class.missed={@left_mm < spare_mm}>
            <Stars count={stars}/> " with {spare_mm} mm left"
          </li>
        }
      </ul>
    }
  </section>
}
