// What an empty hoop shows: the two beads that it has to tell apart, at their true size.
import ./bead_picture { GlassBead }
import ./order { Lot }
import ./vector { Vector, hoop_radius_mm, radius_mm }
import ./wording

pub view Invitation(kept: Lot, dropped: Lot) {
  // Two wide beads move apart, so that they don't overlap.
  spread = max(radius_mm(kept.width) + radius_mm(dropped.width) - 32.0, 0.0) / 2.0

  <g class="invitation">
    <circle class="cloth" r={hoop_radius_mm}/>
    <text class="lead" y="-28">"Stretch the wire from notch to notch,"</text>
    <text class="lead" y="-22">"until every hole is too small for the {kept.glass.name}."</text>
    <Sample lot={kept} x={-16.0 - spread} verb="Keep"/>
    <Sample lot={dropped} x={18.0 + spread} verb="Drop"/>
  </g>
}

view Sample(lot: Lot, x: F64, verb: Str) {
  <GlassBead glass={lot.glass} center={Vector { x, y: 4.0 }} radius={radius_mm(lot.width)}/>
  <text class="caption" x={x} y="28">"{verb} {wording.mm(lot.width)} mm"</text>
}
