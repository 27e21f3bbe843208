// The shake that's playing on the page, or that has just ended.
import ./batch { Batch }
import ./bench
import ./body { Body }
import ./delivery
import ./order { Glass }
import ./shake { Shake }
import ./sound
import ./vector { Vector }

// What a picture needs to know about a bead. Its number is its place in the batch.
pub data Sighting { key number: Int, glass: Glass, level: Int, body: Body }

pub var shake: Shake? = none

// A shake that's on show is always of the stack that's on the bench.
tested claim if @shake is some(shake) {
  shake.batch.lots == bench.order.lots
    and shake.batch.sieves.map(sieve => sieve.wires)
      == bench.job.strands.map(strand => strand.wires())
}

pub live is_shaking = @shake is some(shake) and not shake.is_over()
pub live is_over = @shake is some(shake) and shake.is_over()
pub live sway = @shake?.sway() else Vector {}

pub live sightings = if @shake is some(shake) {
  sightings_of(shake.batch, shake.bodies)
} else {
  @in_tray
}

live in_tray = sightings_of(Batch(bench.order.lots, []), body.in_tray(bench.order.lots))

fn sightings_of(batch: Batch, bodies: [Body]) -> List<Sighting> {
  List.filled_by(bodies.size, number => {
    bead = batch.beads[number]
    Sighting { number, glass: batch.lots[bead.lot].glass, level: bead.level, body: bodies[number] }
  })
}

pub fn start() {
  bench.forget_refusal()
  @shake = Shake(bench.stack, Random.below(1_000_000))
  if Window.matches_media("(prefers-reduced-motion: reduce)") { skip_to_end() }
}

pub fn skip_to_end() {
  if edit @shake is some(shake) { shake.finish() }
  give_result()
}

// Every shake that ends comes through here, whether it played out or was skipped.
fn give_result() {
  bench.forget_refusal()
  delivery.hand_in()
}

task play {
  run while @is_shaking

  var last_frame = await Window.next_frame()
  loop {
    now = await Window.next_frame()

    // A hidden tab gets no frames, so a long gap counts as a short one.
    advance(min(now - last_frame, 100.0) / 1000.0)
    last_frame = now
  }
}

fn advance(seconds: F64) {
  clinks_before = @shake?.clinks
  if edit @shake is some(shake) { shake.advance(seconds) }
  if @shake?.clinks != clinks_before { sound.clink() }
  if @is_over { give_result() }
}

// A shake says nothing about a sieve that has since been changed, so the beads go back in the tray.
// A new spool sends them back too, by changing the order's id. They stay when only the order's best
// weave changes, as it may when a shake ends.
task gather_beads {
  restart on bench.order.id, bench.job.strands

  @shake = none
}
