import random
import ./players { any_score, score_of, with_late_beat }

fn faults_in_bar(groups: [Int], lengths: [Int]) -> List<Fault> {
  bar_faults(score_of(groups), lengths, 60)
}

test "the same long beat of 500 ms is three different faults, by its neighbors" {
  expect faults_in_bar([2, 2, 3], [400, 400, 500]) == [:squeezed(2, 25)]
  expect faults_in_bar([2, 2, 3], [400, 500, 500]) == [:misplaced(2, 100)]
  expect faults_in_bar([2, 2, 3], [333, 333, 500]) == [:rushed(20)]
}

test "a bar that's evened out has a squeezed long beat, and no change of tempo" {
  expect faults_in_bar([2, 2, 3], [467, 467, 466]) == [:squeezed(2, 20)]
  expect faults_in_bar([2, 2, 3], [400, 400, 400]) == [:squeezed(2, 20)]
}

test "seven that's padded toward eight has a stretched long beat" {
  expect faults_in_bar([3, 2, 2], [760, 400, 400]) == [:stretched(0, 38)]
}

test "any beat can be misplaced, the downbeat too" {
  expect faults_in_bar([2, 2, 3], [310, 490, 600]) == [:misplaced(1, -90)]
  expect faults_in_bar([2, 2, 3], [500, 400, 500]) == [:misplaced(0, -100)]
}

test "a long beat that's only a little late isn't called squeezed" {
  expect faults_in_bar([2, 2, 3], [400, 450, 550]) == []
}

test "of two long beats, only the squeezed one is named" {
  expect faults_in_bar([3, 2, 2, 3], [600, 400, 400, 480]) == [:squeezed(3, 24)]
}

test "a rush can come with another fault" {
  expect faults_in_bar([2, 2, 3], [370, 370, 460]) == [:squeezed(2, 25), :rushed(8)]
  expect faults_in_bar([2, 2, 3], [380, 480, 470]) == [:misplaced(2, 100), :rushed(5)]
}

test "a tempo within two percent is held" {
  expect faults_in_bar([2, 2, 3], [392, 392, 588]) == []
  expect faults_in_bar([2, 2, 3], [412, 412, 618]) == [:dragged(3)]
}

test "in 3+3+2, a beat that's out of place beside the short one is misplaced" {
  expect faults_in_bar([3, 3, 2], [600, 500, 500]) == [:misplaced(2, -100)]
}

test "in any bar of three beats or more, a misplaced beat is named as just that" (seed: u32) {
  var dice = random.new(seed)
  meter = any_score(edit dice).meter
  if meter.groups.size == 2 { return }
  for beat in 1..meter.groups.size {
    for late_by in [-100, 100] {
      lengths = with_late_beat(meter, beat, late_by / 2).map(length => length * 2)
      expect faults_in_bar(meter.groups, lengths) == [:misplaced(beat, late_by)]
    }
  }
}

test "a lone short beat is to blame if the long ones are the band's, but not if they make up for it" {
  expect faults_in_bar([3, 3, 3, 2], [600, 600, 600, 500]) == [:stretched(3, 25)]
  expect faults_in_bar([3, 3, 3, 2], [550, 550, 550, 550])
    == [0, 1, 2].map(beat => Fault.squeezed(beat, 20))
}

test "a short beat that alone carries him off the band is named, however slight, and is no drag" {
  expect faults_in_bar([3, 3, 2], [600, 600, 460]) == [:stretched(2, 23)]
  expect faults_in_bar([2, 2, 3], [400, 420, 600]) == []
}
