// The drum shows a bar as a ring, with an arc for each beat and a stud for each eighth.
import math { tau }
import ./meter { Meter, long, write_groups }
import ./strokes { Stroke }

const ring_radius = 132.0
const rim_radius = 156.0

// `position` is how many eighths into the bar the music is, if that's to be shown. A drum that's
// played with two hands has a `part`.
pub view Drum(
  meter: Meter,
  subdivided: [Int],
  position: Int?,
  title: Str,
  caption: Str,
  part: [Stroke] = [],
) {
  <svg viewBox="-170 -170 340 340" aria-hidden="true">
    <circle class="hoop" r="162"/>
    <circle class="lacing" r="162"/>
    <circle class="head" r="108"/>
    if not part.is_empty() { <Halves/> }
    <g class="ring" class.moving={position is not none}>
      for beat in meter.beats() {
        <BeatArc
          meter={meter}
          beat={beat}
          stroke={part.get(beat)}
          is_subdivided={subdivided.has(beat)}
          is_sounding={
            position is some(eighth) and meter.start_of(beat) <= eighth < meter.start_of(beat + 1)
          }
        />
      }
    </g>
    <text class="title" y="6" font-size={min(40, 330 / max(title.size, 1))}>{title}</text>
    <text class="caption" y="34">{caption}</text>
  </svg>
}

// The labels are at the top, where his thumbs don't cover them.
view Halves() {
  <g class="halves">
    <path class="low-half" d="M 0 -106.5 A 106.5 106.5 0 0 0 0 106.5 Z"/>
    <path class="seam" d="M 0 -106.5 V -36 M 0 48 V 106.5"/>
    for (stroke, x) in [(Stroke.low, -38.0), (Stroke.high, 38.0)] key stroke {
      <StrokeSign stroke={stroke} x={x} y={-72.0}/>
      <text x={x} y="-45">{stroke.name}</text>
    }
  </g>
}

// A low stroke points down and a high one up, here and in the chart.
view StrokeSign(stroke: Stroke, x: F64, y: F64) {
  <polygon
    class="sign {stroke.name}"
    points={if stroke == :high { "0,-8 7,4.5 -7,4.5" } else { "0,8 7,-4.5 -7,-4.5" }}
    transform="translate({x} {y})"
  />
}

view BeatArc(meter: Meter, beat: Int, stroke: Stroke?, is_subdivided: Bool, is_sounding: Bool) {
  group = meter.groups.get(beat) else return
  eighth = 1.0 / F64(meter.eighths)
  start = F64(meter.start_of(beat)) * eighth

  // The arc stops short to leave room for its round end and the next one's.
  (from_x, from_y) = on_ring(start)
  (to_x, to_y) = on_ring(start + F64(group) * eighth - 0.043)
  is_over_half = if F64(group) * eighth > 0.543 { 1 } else { 0 }

  <g
    class="beat"
    class.long={group == long}
    class.subdivided={is_subdivided}
    class.sounding={is_sounding}
  >
    <path d="M {from_x} {from_y} A {ring_radius} {ring_radius} 0 {is_over_half} 1 {to_x} {to_y}"/>
    <circle class="onset" cx={from_x} cy={from_y} r="11"/>
    <text x={from_x} y={from_y + 4.5}>"{beat + 1}"</text>
    if stroke is some(known) {
      (x, y) = on_ring(start, radius: rim_radius)
      <circle class="plate {known.name}" cx={x} cy={y} r="12.5"/>
      <StrokeSign stroke={known} x={x} y={y}/>
    }
    for tick in 1..group {
      (x, y) = on_ring(start + F64(tick) * eighth)
      <circle class="stud" cx={x} cy={y} r="5"/>
    }
  </g>
}

// The point that's this fraction of a turn clockwise from the top, to a tenth of a unit.
fn on_ring(turn: F64, radius: F64 = ring_radius) -> (F64, F64) {
  (x, y) = ((turn * tau).sin() * radius, -(turn * tau).cos() * radius)
  ((x * 10.0).round() / 10.0, (y * 10.0).round() / 10.0)
}
