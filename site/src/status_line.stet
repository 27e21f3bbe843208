// The lines under the hoop, which say how the sieve stands and what to do next.
import icons { Icon }
import ./bench
import ./delivery
import ./desk
import ./order { Order }
import ./order_book { orders }
import ./rating
import ./shaker
import ./stars { Stars }
import ./wording

live first_unsound = bench.findings.find_where(finding => finding != :sound)

pub view StatusLine() {
  <div class="status-line" role="status">
    if bench.refusal is some(refusal) {
      <p class="problem">
        match refusal {
          :stretch(reason) => "{wording.explain_refused_stretch(reason)}"
          :step(missing_mm) => "{wording.explain_refused_step(missing_mm)}"
        }
      </p>
    } else if not shaker.is_over {
      <Progress/>
    } else if @first_unsound is some(level) {
      <Failure level={level}/>
    } else {
      <Success/>
    }
  </div>
}

view Progress() {
  live finding = bench.findings[bench.level]

  <div>
    match bench.strand.notches.size {
      0 => <p>"Choose a notch on the rim to anchor the wire."</p>
      1 => <p>"Now choose another notch to stretch the wire to."</p>
      else => <p class={if @finding == :sound { "sound" } else { "problem" }}>
        {wording.describe_finding(@finding, bench.kept, bench.dropped)}
      </p>
    }
    if not bench.sieve.wires.is_empty() {
      <small>"{wording.measurements(bench.sieve)}.{next_step()}"</small>
    }
  </div>
}

fn next_step() -> Text {
  level = @first_unsound else return if shaker.is_shaking { "" } else { " Give it a shake." }
  match bench.findings[bench.level] {
    :sound => " Now see to the {wording.place_name(level, bench.sieves.size)}."
    :leaks(_) if bench.job.can_extend(bench.level) => ""
    :leaks(_) => " The wire can go no further, so unpick some."
    :too_tight => " Unpick some wire."
  }
}

view Failure(level: Size) {
  shake = shaker.shake else return

  <div>
    <p class="problem">
      {wording.describe_failed_shake(shake.batch, level, bench.findings[level])}
    </p>
    <small>"The order isn't filled. A sieve is judged on all its holes."</small>
  </div>
}

view Success() {
  live used_mm = bench.job.used_mm()
  live best_weave_mm = bench.order.best_weave_mm()

  <span class="award"><Stars count={rating.stars_for(bench.order, @used_mm)}/></span>
  <div>
    <p class="sound">"Order filled with {@used_mm} mm of wire."</p>
    <small>
      if @used_mm > @best_weave_mm {
        "It can be done with {@used_mm - @best_weave_mm} mm less."
      } else if delivery.previous_best_weave_mm is none {
        "That sets the best weave for this order."
      } else if delivery.previous_best_weave_mm == @used_mm {
        "That matches the best weave known."
      } else {
        "That beats the best weave known!"
      }
    </small>
  </div>
  if next_unfilled() is some(next) {
    <button on.click={desk.open_order(next.id)}>
      "Next order"<Icon name={icons.arrow_right}/>
    </button>
  } else {
    <p class="farewell">"Every order is filled. Thank you!"</p>
  }
}

// This goes round the ten, from the one after the order in hand. An own order leads to the first.
fn next_unfilled() -> Order? {
  start = orders.find_where(order => order.id == bench.order.id).map(number => number + 1) else 0
  (orders[start..] + orders[..start]).first_where(order => delivery.stars_earned(order) == 0)
}
