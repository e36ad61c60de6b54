// Says which faults some bars of a round bear out. bar_shape.stet reads one bar's lengths, but
// those are averages, which a wobbly hand or one misread beat can give the look of a fault.
import ./bar_shape { bar_faults }
import ./faults { Fault }
import ./meter { short }
import ./performance { Performance }

// An average of n bars is off by chance by about their mean wobble over the root of n, and a fault
// must be this many times that. It's tuned on the tests' wobbly hands. At 7 a good player is
// faulted too often, and at 14 a squeezed long beat is mostly missed.
const margin_over_chance = 10.0

// He's told that he rushed only if a short beat was too short, and that he dragged only if one was
// too long. So a player whose short beats are all exact is told neither.
pub spec fn is_fair_to_short_beats(played: Performance, fault: Fault) -> Bool {
  match fault {
    :rushed(_) => has_a_short_beat_off(played, -1)
    :dragged(_) => has_a_short_beat_off(played, 1)
    else => true
  }
}

spec fn has_a_short_beat_off(played: Performance, way: Int) -> Bool {
  opaque
  groups = played.score.meter.groups
  any hit in played.hits {
    any next in played.hits {
      next.step == hit.step + 1
        and groups[hit.step.floor_mod(groups.size)] == 2
        and (next.at - hit.at - 2 * played.score.eighth) * way > 0
    }
  }
}

pub fn usual_faults(played: Performance, bars: [Int]) -> List<Fault> {
  claim every fault in result { is_fair_to_short_beats(played, fault) }

  usual = played.usual_bar(bars) else return []
  faults_in(played, bars, usual, tolerance_for(played, bars, usual))
}

// A few wobbly bars can seem to have a habit by chance. So the more they differ from the usual bar,
// and the fewer there are, the larger a fault must be before it's named.
pub fn tolerance_for(played: Performance, bars: [Int], usual: [Int]) -> Int {
  wobbles = played.score.meter.beats().flat_map(beat => {
    played.lengths_of(beat, bars).map(length => (length - usual[beat]).abs())
  })

  mean_wobble = F64(wobbles.sum()) / F64(wobbles.size)
  by_chance = margin_over_chance * mean_wobble / F64(bars.size).sqrt()
  by_chance.to_int_clamped(played.score.slack(), played.score.eighth * 7 / 10)
}

// `lengths` are the middle ones of these bars, and the middle of two is moved by one misread beat.
// So a change of tempo has to show in the beats themselves.
pub fn faults_in(played: Performance, bars: [Int], lengths: [Int], tolerance: Int) -> List<Fault> {
  claim every fault in result { is_fair_to_short_beats(played, fault) }

  bar_faults(played.score, lengths, tolerance).filter(fault => is_borne_out(played, bars, fault))
}

pub fn is_borne_out(played: Performance, bars: [Int], fault: Fault) -> Bool {
  claim if result { is_fair_to_short_beats(played, fault) }

  match fault {
    :rushed(_) => short_beats_went(played, bars, -1)
    :dragged(_) => short_beats_went(played, bars, 1)
    else => true
  }
}

// Whether more short beats were too long (`way` is 1) or too short (-1) than were exact.
fn short_beats_went(played: Performance, bars: [Int], way: Int) -> Bool {
  claim if result { has_a_short_beat_off(played, way) }

  score = played.score
  steps = score.steps().filter(step => bars.has(score.bar_of(step)) and not score.is_long(step))
  changed = steps.count(step => is_short_beat_off(played, step, way))
  changed > steps.count(step => played.length_of(step) == short * score.eighth)
}

fn is_short_beat_off(played: Performance, step: Int, way: Int) -> Bool {
  claim if result and not played.score.is_long(step) { has_a_short_beat_off(played, way) }

  played.length_of(step) is some(length) and (length - short * played.score.eighth) * way > 0
}
