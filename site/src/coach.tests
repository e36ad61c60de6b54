fn after(plan: Plan, faults: List<Fault>) -> Plan {
  next_plan(Meter(9, [2, 2, 2, 3]), plan, faults)
}

test "subdivisions go to the beats at fault, and the tempo stays" {
  expect after(Plan {}, [:squeezed(3, 24)]) == Plan { subdivided: [3] }
  expect after(Plan {}, [:misplaced(2, 80)]) == Plan { subdivided: [1] }
  expect after(Plan {}, [:misplaced(0, -80)]) == Plan { subdivided: [3] }
  expect after(Plan {}, [:regrouped([2, 2, 3, 2])]) == Plan { subdivided: [2, 3] }
  expect after(Plan {}, [:regrouped([3, 3, 3])]) == Plan { subdivided: [0, 1, 2] }
  expect after(Plan {}, [:rushed(5)]) == Plan { subdivided: [0, 1, 2, 3] }
}

test "the tempo drops for a fault that outlasts its subdivisions, but not for a new one" {
  helped = Plan { subdivided: [3] }
  expect after(helped, [:squeezed(3, 24)]) == Plan { speed: 90, subdivided: [3] }
  expect after(helped, [:misplaced(1, 80)]) == Plan { subdivided: [0] }
}

test "a player who can't keep up is slowed at once, down to 60%" {
  fault = each(Fault.dragged(6), Fault.unsteady)
  expect after(Plan {}, [fault]) == Plan { speed: 90 }
  expect after(Plan { speed: 60 }, [fault]) == Plan { speed: 60 }
}

test "an unsteady player keeps the subdivisions that he had" {
  helped = Plan { subdivided: [3] }
  expect after(helped, [:unsteady]) == Plan { ..helped, speed: 90 }
  expect after(Plan { ..helped, speed: 60 }, [:unsteady]) == Plan { ..helped, speed: 60 }
}

test "a rush that outlasts its subdivisions shortens the silence" {
  expect after(Plan { silence: 3 }, [:rushed(5)]).silence == 3
  helped = Plan { silence: 3, subdivided: [0, 1, 2, 3] }
  expect after(helped, [:rushed(5)]) == Plan { ..helped, silence: 2 }
}

test "sitting evenly behind the click gets no help, since the rhythm is right" {
  expect after(Plan { silence: 2 }, [:off_the_click(90)]) == Plan { silence: 2 }
}

test "clean rounds drop the subdivisions, then restore the tempo, then lengthen the silence" {
  expect after(Plan { speed: 90, subdivided: [3] }, []) == Plan { speed: 90 }
  expect after(Plan { speed: 90 }, []) == Plan {}
  expect after(Plan {}, []) == Plan { silence: 2 }
  expect after(Plan { silence: 4 }, []).is_hardest()
}

test "a stroke fault gets the part sounded, and if it already was, one step slower" {
  fault = each(Fault.turned_round(1), Fault.wrong_stroke([1, 2], 3))
  helped = Plan { sounds_part: true }
  expect after(Plan {}, [fault]) == helped
  expect after(helped, [fault]) == Plan { ..helped, speed: 90 }
  expect after(helped, [:dragged(6), fault]) == Plan { ..helped, speed: 90 }
  expect after(Plan { ..helped, speed: 60 }, [fault]) == Plan { ..helped, speed: 60 }
  expect after(Plan {}, [:squeezed(3, 24), fault]) == Plan { ..helped, subdivided: [3] }
}

test "the part is sounded until a round's strokes are judged and found right" {
  helped = Plan { speed: 90, silence: 2, sounds_part: true }
  expect after(helped, [:unsteady]).sounds_part
  expect after(helped, [:regrouped([3, 2, 2, 2])]).sounds_part
  expect not after(helped, [:squeezed(3, 24)]).sounds_part
  expect not after(Plan {}, [:unsteady]).sounds_part
  expect after(Plan { ..helped, subdivided: [3] }, []) == Plan { speed: 90, silence: 2 }
  expect not Plan { silence: 4, sounds_part: true }.is_hardest()
}
