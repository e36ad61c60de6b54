// A meter is a bar of eighth notes, split into short beats of two and long beats of three.
import json { Json }

pub const short = 2
pub const long = 3

// The shortest uneven bar is 2+3, and Sedi Donka, about the longest that's danced, has 25 eighths.
pub const shortest_bar = 5
pub const longest_bar = 25

pub type Meter { pub readonly eighths: Int, pub readonly groups: List<Int> }
  claim @groups.sum() == @eighths
  claim shortest_bar <= @eighths <= longest_bar
  claim every group in @groups { group == short or group == long }
  claim @groups.has(short) and @groups.has(long)

pub Meter is Json

pub type MeterError = bad_bar | no_groups | bad_group | wrong_sum(Int) | even

pub fn Meter.new(eighths: Int, groups: [Int]) -> Meter {
  claim succeeds
    == (5 <= eighths <= 25
      and groups.sum() == eighths
      and groups.has(2)
      and groups.has(3)
      and groups.all(group => group == 2 or group == 3))
  claim if succeeds { result.eighths == eighths and result.groups == groups }

  if not shortest_bar <= eighths <= longest_bar { fail MeterError.bad_bar }
  if groups.is_empty() { fail MeterError.no_groups }
  if groups.any(group => group != short and group != long) { fail MeterError.bad_group }
  if groups.sum() != eighths { fail MeterError.wrong_sum(groups.sum()) }
  if not (groups.has(short) and groups.has(long)) { fail MeterError.even }
  Meter { eighths, groups }
}

// Reads groups as musicians write them: "2+2+3", "2 2 3", "2-2-3" or "223".
pub fn read_groups(text: Str) -> List<Int> {
  var groups = List<Int>()
  for letter in text.chars {
    match letter {
      '2' => groups.push(short)
      '3' => groups.push(long)
      '+' | ' ' | ',' | '-' | '.' => {}
      else => fail MeterError.bad_group
    }
  }

  groups
}

pub fn write_groups(groups: [Int]) -> Text { groups.map(group => "{group}").join("+") }

// The numbers of a bar's beats, which start from 0.
pub fn Meter.beats(self) -> List<Int> { List.filled_by(@groups.size, beat => beat) }

// How many eighths into the bar a beat starts.
pub fn Meter.start_of(self, beat: Int) -> Int { @groups[..beat].sum() }

// The beat that leads into this one. For the first, that's the last of the bar before.
pub fn Meter.beat_before(self, beat: Int) -> Int { (beat - 1).floor_mod(@groups.size) }
