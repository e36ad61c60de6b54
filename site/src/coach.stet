// Decides what the next round is like. Help goes only where a fault was heard, and is taken away
// again one kind at a time.
import json { Json }
import ./faults { Fault }
import ./meter { Meter }
import ./score { Silence }

pub const longest_silence = 4
pub const full_speed = 100
pub const lowest_speed = 60
pub const speed_step = 10

// This is a percent of the band's tempo.
pub type Speed = Int where lowest_speed <= it <= full_speed

pub data Plan is Json {
  speed: Speed = full_speed,
  silence: Silence = 1,
  subdivided: List<Int> = [],
}

pub fn Plan.is_hardest(self) -> Bool {
  @speed == full_speed and @silence == longest_silence and @subdivided.is_empty()
}

pub fn next_plan(meter: Meter, plan: Plan, faults: [Fault]) -> Plan {
  // A beat is subdivided just when a fault was heard in it.
  claim every beat in result.subdivided {
    any fault in faults { is_to_blame(meter, beat, fault) }
  }

  claim every beat in 0..meter.groups.size {
    every fault in faults {
      if is_to_blame(meter, beat, fault) { result.subdivided.has(beat) }
    }
  }

  // The tempo drops just when a fault calls for that, if it can, and only by one step.
  claim (result.speed < plan.speed)
    == (plan.speed > 60 and (any fault in faults { calls_for_slowing(meter, plan, fault) }))
  claim result.speed >= plan.speed - 10

  // Playing well never sets him back, and struggling never makes the drill harder.
  claim if faults.is_empty() {
    result.subdivided.is_empty() and result.speed >= plan.speed and result.silence >= plan.silence
  } else {
    result.speed <= plan.speed and result.silence <= plan.silence
  }

  if faults.is_empty() { return harder(plan) }
  slows = faults.any(fault => calls_for_slowing(meter, plan, fault))
  still_rushes =
    faults.any(fault => fault is :rushed(_)) and plan.subdivided.size == meter.groups.size
  Plan {
    speed: if slows { max(plan.speed - speed_step, lowest_speed) } else { plan.speed },
    silence: if still_rushes { max(plan.silence - 1, 1) } else { plan.silence },
    subdivided: meter.beats().filter(beat => faults.any(fault => is_to_blame(meter, beat, fault))),
  }
}

fn harder(plan: Plan) -> Plan {
  if not plan.subdivided.is_empty() { return Plan { ..plan, subdivided: [] } }
  if plan.speed < full_speed {
    return Plan { ..plan, speed: min(plan.speed + speed_step, full_speed) }
  }

  Plan { ..plan, silence: min(plan.silence + 1, longest_silence) }
}

// Whether hearing this beat's eighths would help with a fault.
fn is_to_blame(meter: Meter, beat: Int, fault: Fault) -> Bool {
  match fault {
    :squeezed(long_beat, _) | :stretched(long_beat, _) => beat == long_beat
    // A beat is placed by counting out the one that leads into it.
    :misplaced(misplaced, _) => beat == meter.beat_before(misplaced)
    :regrouped(groups) => not survives_in(groups, meter, beat)
    :rushed(_) => true
    :dragged(_) | :off_the_click(_) | :unsteady => false
  }
}

// Whether another grouping has a beat with the same start and length as this one.
fn survives_in(groups: [Int], meter: Meter, beat: Int) -> Bool {
  for index, group in groups {
    if groups[..index].sum() == meter.start_of(beat) { return group == meter.groups[beat] }
  }

  false
}

// Slowing down is for a player who can't keep up, or whom subdivisions haven't helped. It would
// only leave a rusher further ahead.
fn calls_for_slowing(meter: Meter, plan: Plan, fault: Fault) -> Bool {
  match fault {
    :dragged(_) | :unsteady => true
    :rushed(_) | :off_the_click(_) => false
    :squeezed(_, _) | :stretched(_, _) | :misplaced(_, _) | :regrouped(_) => {
      meter.beats().all(beat => plan.subdivided.has(beat) or not is_to_blame(meter, beat, fault))
    }
  }
}
