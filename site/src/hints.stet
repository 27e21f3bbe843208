// Hints, which chalk in the best known weave one stretch at a time.
import ./bench
import ./sieve_picture { path_of }

var stretches_shown = 0

live weave = bench.order.best_weaves.get(bench.level) else []
live notches_shown = @weave[..min(@stretches_shown + 1, @weave.size)].list()
pub live is_all_shown = @stretches_shown > 0 and @notches_shown.size == @weave.size

// After the last stretch, this rubs them all out.
pub fn show_more() {
  @stretches_shown = if @is_all_shown { 0 } else { @stretches_shown + 1 }
}

task follow_hoop {
  restart on bench.sitting.number, bench.level, bench.order.best_weaves

  @stretches_shown = 0
}

pub view ChalkLines() {
  for i in 1..@notches_shown.size {
    (from, to) = (@notches_shown[i - 1], @notches_shown[i])
    if not bench.strand.joins(from, to) {
      <path class="chalk" d={path_of(bench.strand.hoop.wire(from, to))}/>
    }
  }
}

pub view ChalkNote() {
  <p class="chalk-note" aria-live="polite">
    if @stretches_shown > 0 {
      route = @notches_shown.map(notch => "{notch + 1}").join(" → ")
      if @is_all_shown { "The best weave goes {route}." } else { "The best weave starts {route}…" }
    }
  </p>
}
