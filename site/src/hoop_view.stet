// The hoop that's in hand, with the notches that the player strings the wire through.
import widgets/list_keys
import ./beads_from_above { BeadsFromAbove }
import ./bench
import ./hand
import ./hints { ChalkLines }
import ./hoop { length_mm }
import ./invitation { Invitation }
import ./job { Job }
import ./moves
import ./shaker
import ./sieve_picture { Gauges, Holes, Rim, Wires }
import ./vector { Vector, hoop_radius_mm }

const picture_mm = 124.0

fn position_of(event: PointerEvent) -> Vector {
  Vector { x: event.x / event.width - 0.5, y: event.y / event.height - 0.5 } * picture_mm
}

pub view HoopInHand() {
  <svg
    class="hoop"
    class.filled={shaker.is_over and bench.is_sound}
    viewBox="{-picture_mm / 2.0} {-picture_mm / 2.0} {picture_mm} {picture_mm}"
    role="group"
    aria-label="The hoop"
    on.pointerdown={hand.press(event, position_of(event))}
    on.mousedown={hand.press_by_mouse(event.click_count)}
    on.pointermove={hand.move_to(position_of(event), event.id)}
    on.pointerup={hand.lift(position_of(event), event.id)}
    on.pointerleave={hand.leave()}
    on.pointercancel={hand.let_go()}
  >
    <g transform="translate({shaker.sway.svg()})">
      <Holes sieve={bench.sieve} kept={bench.kept} dropped={bench.dropped}/>
      <BeadsFromAbove are_fallen={true}/>
      <Rim/>
      <Wires wires={bench.sieve.wires}/>
      <BeadsFromAbove are_fallen={false}/>
      if shaker.shake is none and bench.sieve.wires.is_empty() {
        <Invitation kept={bench.kept} dropped={bench.dropped}/>
      } else if not shaker.is_shaking {
        <Gauges
          sieve={bench.sieve}
          kept={bench.kept}
          dropped={bench.dropped}
          only_leaks={shaker.shake is not none}
        />
      }
      if not shaker.is_shaking { <ChalkLines/> }
      if hand.held_notch is some(notch) { <Stretch job={bench.job} notch={notch}/> }
      if hand.job is some(job) { <NextStretch job={job}/> }
      for notch in 0..bench.strand.hoop.angles.size {
        <Notch notch={notch} angle={bench.strand.hoop.degrees(notch)}/>
      }
    </g>
  </svg>
}

// The wire that's being aimed, which hangs slack until it's near a notch.
view NextStretch(job: Job) {
  strand = job.strands[bench.level]
  end = strand.loose_end() else return
  from = Vector.at(strand.hoop.point(end))

  if hand.aim is some(notch) {
    <Stretch job={job} notch={notch}/>
  } else if hand.position is some(to) and to.length() < hoop_radius_mm {
    sag = (from + to) / 2.0 + Vector { y: (to - from).length() * 0.12 }
    <path class="slack" d="M {from.svg()} Q {sag.svg()} {to.svg()}"/>
  }
}

// What tying this job's wire to the notch would do.
view Stretch(job: Job, notch: Int) {
  strand = job.strands[bench.level]
  end = strand.loose_end() else return

  if strand.hoop.has(notch) {
    (from, to) = (Vector.at(strand.hoop.point(end)), Vector.at(strand.hoop.point(notch)))
    cost_mm = length_mm(strand.hoop.wire(end, notch))
    if strand.previous_notch() == notch {
      <Proposal from={from} to={to} label="Unpick" is_warning={true}/>
    } else if notch != end and not strand.joins(end, notch) {
      <Proposal from={from} to={to} label="{cost_mm} mm" is_warning={cost_mm > job.left_mm()}/>
    }
  }
}

view Proposal(from: Vector, to: Vector, label: Str, is_warning: Bool) {
  <g class="proposal" class.unwise={is_warning}>
    <path d="M {from.svg()} L {to.svg()}"/>
    <g transform="translate({(from * 0.3 + to * 0.7).svg()})">
      <rect x="-7" y="-2.6" width="14" height="5.2" rx="2.6"/>
      <text>{label}</text>
    </g>
  </g>
}

fn walk_rim(event: KeyEvent, from: Int) {
  move = list_keys.move_for(event.key, :row) else list_keys.move_for(event.key, :column) else return
  notch =
    list_keys.item_after(move, from, bench.strand.hoop.angles.size, :wrap, _ => true) else return
  event.prevent_default()
  Window.focus("notch-{notch}")
  hand.aim_by_key(notch)
}

// It's drawn at the top of the hoop, and turned into place. The hoop hears the pointer for it, and
// a click with no count comes from a screen reader.
view Notch(notch: Int, angle: F64) {
  live is_loose_end = bench.strand.loose_end() == notch

  <g
    id="notch-{notch}"
    class="notch"
    class.used={bench.strand.notches.has(notch)}
    class.loose-end={@is_loose_end}
    class.aimed={hand.aim == notch or hand.held_notch == notch}
    class.inviting={bench.strand.notches.is_empty()}
    transform="rotate({angle}) translate(0 {-hoop_radius_mm})"
    role="button"
    aria-label="Notch {notch + 1}"
    aria-current={@is_loose_end}
    tabindex={if notch == (bench.strand.loose_end() else 0) { 0 } else { -1 }}
    on.click={if event.click_count == 0 { moves.tie(notch) }}
    on.keydown={walk_rim(event, notch)}
    on.keydown.enter={moves.tie(notch)}
    on.keydown.space.prevent={moves.tie(notch)}
    on.blur={hand.stop_aiming_at(notch)}
  >
    <circle class="reach" cy="-2" r="8.5"/>
    <path class="cut" d="M -1.7 0.2 L 0 -3.4 L 1.7 0.2 Z"/>
    <path class="tail" d="M 0 0 V -3.4"/>
    <circle class="halo" cy="-3.4" r="3.4"/>
    <circle class="peg" cy="-3.4" r="1.8"/>
    <text transform="translate(0 -9.2) rotate({-angle})">"{notch + 1}"</text>
  </g>
}
