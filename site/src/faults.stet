// What can go wrong in a round. Beats are numbered from 0.

pub type Fault =
  | squeezed(beat: Int, tenths: Int)  // It lasted this many tenths of an eighth, not 20 or 30.
  | stretched(beat: Int, tenths: Int)
  | misplaced(beat: Int, late_by: Int)
  | left_out(beat: Int, bars: Int, silent_bars: Int)
  | regrouped(groups: List<Int>)
  | rushed(percent: Int)
  | dragged(percent: Int)
  | off_the_click(late_by: Int)
  | unsteady
  | turned_round(downbeat: Int)  // He began the part on this beat.
  | wrong_stroke(beats: List<Int>, times: Int)

pub fn Fault.is_of_strokes(self) -> Bool { self is :turned_round(_) | :wrong_stroke(_, _) }

// With such a fault, which beat a tap was meant for can't be trusted.
pub fn Fault.hides_strokes(self) -> Bool { self is :unsteady | :regrouped(_) }

pub fn Fault.is_among(self, faults: [Fault]) -> Bool { faults.any(other => other.is_like(self)) }

// Whether these are the same mistake, though one may be larger.
pub fn Fault.is_like(self, other: Fault) -> Bool {
  match (self, other) {
    (:squeezed(beat, _), :squeezed(other_beat, _)) => beat == other_beat
    (:stretched(beat, _), :stretched(other_beat, _)) => beat == other_beat
    (:misplaced(beat, _), :misplaced(other_beat, _)) => beat == other_beat
    (:rushed(_), :rushed(_)) | (:dragged(_), :dragged(_)) => true
    else => self == other
  }
}

// Whether these put one beat out of place, in opposite directions.
pub fn Fault.contradicts(self, other: Fault) -> Bool {
  (:misplaced(beat, late_by), :misplaced(other_beat, other_late_by)) =
    (self, other) else return false
  beat == other_beat and (late_by < 0) != (other_late_by < 0)
}
