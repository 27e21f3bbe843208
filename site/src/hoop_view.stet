// The hoop that's in hand, with the notches that the player strings the wire through.
import ./bench
import ./sieve_picture { Gauges, Holes, Rim, Wires }
import ./vector { hoop_radius_mm }

pub view HoopInHand() {
  <svg class="hoop" viewBox="-62 -62 124 124" role="group" aria-label="The hoop">
    <Holes sieve={bench.sieve} kept={bench.kept} dropped={bench.dropped}/>
    <Rim/>
    <Gauges sieve={bench.sieve} kept={bench.kept} dropped={bench.dropped}/>
    <Wires wires={bench.sieve.wires}/>
    for notch, angle in bench.strand.hoop.angles key notch { <Notch notch={notch} angle={angle}/> }
  </svg>
}

// It's drawn at the top of the hoop, and turned into place.
view Notch(notch: Int, angle: Int) {
  <g
    class="notch"
    class.used={bench.strand.notches.has(notch)}
    class.loose-end={bench.strand.loose_end() == notch}
    transform="rotate({angle}) translate(0 {-hoop_radius_mm})"
    role="button"
    aria-label="Notch {notch + 1}"
    on.click={bench.tie(notch)}
  >
    <circle class="reach" cy="-2" r="8.5"/>
    <path class="cut" d="M -1.7 0.2 L 0 -3.4 L 1.7 0.2 Z"/>
    <path class="tail" d="M 0 0 V -3.4"/>
    <circle class="halo" cy="-3.4" r="3.4"/>
    <circle class="peg" cy="-3.4" r="1.8"/>
    <text transform="translate(0 -9.2) rotate({-angle})">"{notch + 1}"</text>
  </g>
}
