// What can go wrong in a round. Beats are numbered from 0.

pub type Fault =
  | squeezed(beat: Int, tenths: Int)  // The long beat lasted this many tenths of an eighth, not 30.
  | stretched(beat: Int, tenths: Int)
  | misplaced(beat: Int, late_by: Int)
  | regrouped(groups: List<Int>)
  | rushed(percent: Int)
  | dragged(percent: Int)
  | off_the_click(late_by: Int)
  | unsteady

// Whether these are the same mistake, though one may be larger.
pub fn Fault.is_like(self, other: Fault) -> Bool {
  match (self, other) {
    (:squeezed(beat, _), :squeezed(other_beat, _)) => beat == other_beat
    (:stretched(beat, _), :stretched(other_beat, _)) => beat == other_beat
    (:misplaced(beat, _), :misplaced(other_beat, _)) => beat == other_beat
    else => self == other
  }
}
