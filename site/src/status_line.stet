// The line under the hoop, which says how the sieve stands and what to do next.
import ./bench
import ./wording

pub view StatusLine() {
  live finding = bench.findings[bench.level]

  <div class="status-line" role="status">
    if bench.refusal is some(refusal) {
      <p class="problem">{wording.explain(refusal)}</p>
    } else if bench.strand.notches.is_empty() {
      <p>"Choose a notch on the rim to anchor the wire."</p>
    } else if bench.strand.notches.size == 1 {
      <p>"Now choose another notch to stretch the wire to."</p>
    } else {
      <p class={if @finding == :sound { "sound" } else { "problem" }}>
        {wording.describe(@finding, bench.kept, bench.dropped)}
      </p>
    }
    <small>{wording.measurements(bench.sieve)}</small>
  </div>
}
