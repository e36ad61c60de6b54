// Decides what the next round is like. Help goes only where a fault was heard, and is taken away
// again one kind at a time.
import json { Json }
import ./faults { Fault }
import ./meter { Meter }
import ./score { Silence }

pub const longest_silence = 4
pub const full_speed = 100
pub const lowest_speed = 60
pub const speed_step = 10

// This is a percent of the band's tempo.
pub type Speed = Int where lowest_speed <= it <= full_speed

pub data Plan is Json {
  speed: Speed = full_speed,
  silence: Silence = 1,
  subdivided: List<Int> = [],
  sounds_part: Bool = false,  // The clicks after the count-in are low and high, as the part is.
}

pub fn Plan.is_hardest(self) -> Bool {
  @speed == full_speed and @silence == longest_silence and not @has_help_in_clicks()
}

fn Plan.has_help_in_clicks(self) -> Bool { @sounds_part or not @subdivided.is_empty() }

// The next two say what README.md's table does, and share no helper with the code that they judge.
spec fn needs_ticks(groups: [Int], beat: Int, fault: Fault) -> Bool {
  0 <= beat < groups.size and match fault {
    :squeezed(wrong, _) | :stretched(wrong, _) => beat == wrong
    :misplaced(moved, _) | :left_out(moved, _, _) => beat == (moved - 1).floor_mod(groups.size)
    :regrouped(played) => every index in 0..played.size {
      played[..index].sum() != groups[..beat].sum() or played[index] != groups[beat]
    }
    :rushed(_) => true
    else => false
  }
}

spec fn needs_slowing(groups: [Int], plan: Plan, fault: Fault) -> Bool {
  match fault {
    :dragged(_) | :unsteady => true
    :rushed(_) | :off_the_click(_) => false
    :turned_round(_) | :wrong_stroke(_, _) => plan.sounds_part
    else => every beat in 0..groups.size {
      if needs_ticks(groups, beat, fault) { plan.subdivided.has(beat) }
    }
  }
}

pub fn next_plan(meter: Meter, plan: Plan, faults: [Fault]) -> Plan {
  // A beat is subdivided just when a fault was heard in it, or he was unsteady and it already was.
  claim every beat in result.subdivided {
    any fault in faults {
      needs_ticks(meter.groups, beat, fault) or (fault == :unsteady and plan.subdivided.has(beat))
    }
  }

  claim every beat in 0..meter.groups.size {
    every fault in faults {
      if needs_ticks(meter.groups, beat, fault)
          or (fault == :unsteady and plan.subdivided.has(beat)) {
        result.subdivided.has(beat)
      }
    }
  }

  // The clicks sound the part just after a stroke fault, or if they did and no strokes were judged.
  claim result.sounds_part == any fault in faults {
    fault is :turned_round(_) | :wrong_stroke(_, _)
      or (plan.sounds_part and fault is :unsteady | :regrouped(_))
  }

  // The tempo drops just when a fault calls for that, if it can, and by one step.
  claim (result.speed < plan.speed)
    == (plan.speed > 60 and (any fault in faults { needs_slowing(meter.groups, plan, fault) }))
  claim if result.speed < plan.speed { result.speed == max(plan.speed - 10, 60) }

  // The silences shrink just when he rushes with every beat ticked out, and by one bar.
  claim (result.silence < plan.silence)
    == (plan.silence > 1
      and (any fault in faults { fault is :rushed(_) })
      and (every beat in 0..meter.groups.size { plan.subdivided.has(beat) }))
  claim result.silence >= plan.silence - 1

  // Nobody is slowed for being ahead, or for a delay that may be his headphones'.
  claim if every fault in faults { fault is :rushed(_) | :off_the_click(_) } {
    result.speed >= plan.speed
  }

  // A clean round takes away one kind of help, so he's never stuck, or thrown by two changes. All
  // the help that's in the clicks is one kind.
  claim if faults.is_empty() {
    if plan.sounds_part or not plan.subdivided.is_empty() {
      result.speed == plan.speed and result.silence == plan.silence
    } else if plan.speed < 100 {
      result.speed == min(plan.speed + 10, 100) and result.silence == plan.silence
    } else {
      result.silence == min(plan.silence + 1, 4)
    }
  }

  // Playing well never sets him back, and struggling never makes the drill harder.
  claim if faults.is_empty() {
    result.subdivided.is_empty() and result.speed >= plan.speed and result.silence >= plan.silence
  } else {
    result.speed <= plan.speed and result.silence <= plan.silence
  }

  if faults.is_empty() { return harder(plan) }
  slows = faults.any(fault => calls_for_slowing(meter, plan, fault))
  still_rushes = faults.any(fault => fault is :rushed(_))
    and meter.beats().all(beat => plan.subdivided.has(beat))

  // An unsteady round doesn't show which beats he can do without.
  keeps_ticks = faults.has(:unsteady)
  Plan {
    speed: if slows { max(plan.speed - speed_step, lowest_speed) } else { plan.speed },
    silence: if still_rushes { max(plan.silence - 1, 1) } else { plan.silence },
    subdivided: meter.beats().filter(beat => {
      faults.any(fault => is_to_blame(meter, beat, fault))
        or (keeps_ticks and plan.subdivided.has(beat))
    }),
    sounds_part: faults.any(
      fault => fault.is_of_strokes() or (plan.sounds_part and fault.hides_strokes())
    ),
  }
}

fn harder(plan: Plan) -> Plan {
  if plan.has_help_in_clicks() { return Plan { ..plan, subdivided: [], sounds_part: false } }
  if plan.speed < full_speed {
    return Plan { ..plan, speed: min(plan.speed + speed_step, full_speed) }
  }

  Plan { ..plan, silence: min(plan.silence + 1, longest_silence) }
}

// Whether hearing this beat's eighths would help with a fault.
fn is_to_blame(meter: Meter, beat: Int, fault: Fault) -> Bool {
  claim if 0 <= beat < meter.groups.size { result == needs_ticks(meter.groups, beat, fault) }

  match fault {
    :squeezed(wrong, _) | :stretched(wrong, _) => beat == wrong
    // A beat is placed by counting out the one that leads into it.
    :misplaced(lost, _) | :left_out(lost, _, _) => beat == meter.beat_before(lost)
    :regrouped(groups) => not survives_in(groups, meter, beat)
    :rushed(_) => true
    :dragged(_) | :off_the_click(_) | :unsteady | :turned_round(_) | :wrong_stroke(_, _) => false
  }
}

// Whether another grouping has a beat with the same start and length as this one.
fn survives_in(groups: [Int], meter: Meter, beat: Int) -> Bool {
  for index, group in groups {
    if groups[..index].sum() == meter.start_of(beat) and group == meter.groups[beat] { return true }
  }

  false
}

// Slowing down is for a player who can't keep up, or whom subdivisions haven't helped. It would
// only leave a rusher further ahead.
fn calls_for_slowing(meter: Meter, plan: Plan, fault: Fault) -> Bool {
  claim result == needs_slowing(meter.groups, plan, fault)

  match fault {
    :dragged(_) | :unsteady => true
    :rushed(_) | :off_the_click(_) => false
    :turned_round(_) | :wrong_stroke(_, _) => plan.sounds_part
    :squeezed(_, _) | :stretched(_, _) | :misplaced(_, _) | :left_out(_, _, _) | :regrouped(_) => {
      meter.beats().all(beat => plan.subdivided.has(beat) or not is_to_blame(meter, beat, fault))
    }
  }
}
