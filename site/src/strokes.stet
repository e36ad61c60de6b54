// A drummer has two strokes, and a dance's part says which of them each beat gets.
import json { Json }

pub type Stroke = low | high

pub Stroke is Json

pub data Tap { at: Int, stroke: Stroke }

pub fn has_both_strokes(part: [Stroke]) -> Bool { part.has(:low) and part.has(:high) }

// Beats keep their strokes by number, and new ones are high.
pub fn fit_part(part: [Stroke], beats: Size) -> List<Stroke> {
  claim result.size == beats
  claim every beat, stroke in result {
    stroke == if beat < part.size { part[beat] } else { :high }
  }

  List.filled_by(beats, beat => part.get(beat) else :high)
}
