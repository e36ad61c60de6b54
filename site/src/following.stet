// Follows a player through a silence in which he has left the band. He can end up whole beats from
// it, so this goes by the gap before each tap, and not by the band's clock.
import ./matching { Hit, nearest_step }
import ./meter { long }
import ./score { Score }

// Roughly how he plays a bar. The defaults are the band's way.
pub data Manner {
  pace: Int = 100,         // His eighth lasts this percent of the band's.
  long_tenths: Int = 30,   // His long beats last this many tenths of his eighth.
  regroups: Bool = false,  // He keeps the bar, and splits it into twos and threes as he likes.
}

// These reach from 2+4 in the time of 2+3, to 3+3+2 made into three equal beats.
const paces: List<Int> = [100, 90, 110, 80, 120, 130]

// A regrouping keeps the bar's length, so it has no other pace.
const manners: List<Manner> = paces.flat_map(pace => {
  [30, 25, 35, 20, 40].map(long_tenths => Manner { pace, long_tenths })
}) + [Manner { regroups: true }]

// A misfit says how unlikely a reading is. A gap that's n tenths of an eighth off adds n squared,
// so a missed tap is a little likelier than a beat that's a whole eighth off.
pub const missed_tap_misfit = 80
pub const extra_tap_misfit = 125
const repeat_misfit = 10        // A long beat is wrong in just the way that the one before was.
const regrouped_tap_misfit = 8  // Without this, some grouping would explain any wobble.

// Only this many regrouped bars pay for their taps. If all did, a long silence of 2+3+2 would be
// likelier as 3+2+2 that had slipped by a beat.
const doubted_bars = 2

// A long gap can be a held beat or a missed tap. This outweighs the miss, so his habit decides. It
// doesn't outweigh an extra tap, or a habit could explain away a beat that he really played.
const change_of_habit_misfit = 120

// He has finished early, and keeps the beat until the clicks return. A habit must outweigh this and
// a missed tap together, or his last tap would make the miss look like a held beat.
const playing_on_misfit = 35

// The places at which he might tap in some manner, from a silence's first downbeat to the one
// after.
data Course { score: Score, regroups: Bool, places: List<Hit> }

// One way to read a silence's taps. So far it has come to a `place`, which he tapped `at` this
// time.
data Reading {
  hits: List<Hit>,
  place: Int,
  at: Int,
  misfit: Int,
  long_excess: Int = 0,  // His latest long beat was this much longer than the course's.
}

// One way to read the next tap, going on from the reading that has the number `from`.
data Move { from: Int, place: Int, misfit: Int, long_excess: Int? = none, is_extra: Bool = false }

pub fn manner_of(score: Score, silence: Int, taps: [Int]) -> Manner {
  likeliest(manner => Course(score, silence, manner).best_reading(taps).misfit)
}

pub fn follow(score: Score, silence: Int, taps: [Int], habit: Manner) -> List<Hit> {
  found = likeliest(manner => {
    Course(score, silence, manner).best_reading(taps).misfit + manner.misfit_with(habit)
  })

  hits = Course(score, silence, found).best_reading(taps).hits
  if not discards_a_beat(score, silence, hits) { return hits }
  Course(score, silence, manner_of(score, silence, taps)).best_reading(taps).hits
}

// Whether a tap that's a whole beat from any other is read as an extra, though he had beats left to
// play. No habit is reason enough for that, so the silence's own taps then decide.
fn discards_a_beat(score: Score, silence: Int, hits: [Hit]) -> Bool {
  hits.any(extra => {
    extra.is_extra
      and extra.step < score.step_after(silence)
      and hits.all(other => other == extra or (other.at - extra.at).abs() > score.eighth * 3 / 2)
  })
}

// The middle one of the three silences' manners. If no two are alike, he has no habit.
pub fn habit_among(first: Manner, second: Manner, third: Manner) -> Manner {
  if not (first.is_like(second) or second.is_like(third) or third.is_like(first)) {
    return Manner {}
  }

  Manner {
    pace: middle(first.pace, second.pace, third.pace),
    long_tenths: middle(first.long_tenths, second.long_tenths, third.long_tenths),
    regroups: if first.regroups == second.regroups { first.regroups } else { third.regroups },
  }
}

// Whether one way of playing could have been heard as either of these.
pub fn Manner.is_like(self, other: Manner) -> Bool {
  @regroups == other.regroups
    and (@pace - other.pace).abs() <= 20
    and (@long_tenths - other.long_tenths).abs() <= 5
}

fn middle(first: Int, second: Int, third: Int) -> Int {
  third.clamp(min(first, second), max(first, second))
}

// Other things being equal, he's near the band's pace.
fn likeliest(misfit_of: fn(Manner) -> Int) -> Manner {
  manners.min_by(manner => misfit_of(manner) + (manner.pace - 100).pow(2) / 20)
    else panic("there are manners")
}

// A player may lie between two neighboring manners, so the step from one to the next counts little.
fn Manner.misfit_with(self, habit: Manner) -> Int {
  if @regroups != habit.regroups { return change_of_habit_misfit }
  change = (@pace - habit.pace).pow(2) / 4 + (@long_tenths - habit.long_tenths).pow(2) * 3 / 2
  min(change, change_of_habit_misfit)
}

fn Course.new(score: Score, silence: Int, manner: Manner) -> Course {
  first = score.step(score.first_bar_of(silence), 0)
  start = score.time_of(first)
  bar = if manner.regroups {
    List.filled(score.meter.eighths, 10)
  } else {
    score.meter.groups.map(group => if group == long { manner.long_tenths } else { group * 10 })
  }

  var places: List<Hit> = [Hit { at: start, step: first }], tenths = 0
  for length in bar.repeat(score.silence) {
    tenths += length
    elapsed = tenths * score.eighth / 10
    places.push(Hit {
      at: start + elapsed * manner.pace / 100,
      step: if manner.regroups {
        nearest_step(score, start + elapsed)
      } else {
        first + places.size
      },
    })
  }

  Course { score, regroups: manner.regroups, places }
}

fn Course.best_reading(self, taps: [Int]) -> Reading {
  var readings: List<Reading> = [Reading { hits: [], place: 0, at: @places[0].at, misfit: 0 }]
  for tap in taps { readings = @advance(readings, tap) }
  for edit reading in readings { reading.misfit += @ending_misfit(reading) }
  readings.min_by(reading => reading.misfit) else panic("any tap can be read as an extra")
}

// Of the readings that come to one place only the likeliest matters, and only the three likeliest
// places are worth going on from.
fn Course.advance(self, readings: [Reading], tap: Int) -> List<Reading> {
  var kept = List<Reading>()
  for move in @moves(readings, tap).sorted_by(move => move.misfit) {
    if kept.any(other => other.place == move.place) { continue }
    (before, is_extra) = (readings[move.from], move.is_extra)
    kept.push(Reading {
      hits: before.hits + [Hit { at: tap, step: @places[move.place].step, is_extra }],
      place: move.place,
      at: if move.place == before.place { before.at } else { tap },
      misfit: move.misfit,
      long_excess: move.long_excess else before.long_excess,
    })

    if kept.size == 3 { break }
  }

  kept
}

// A tap is an extra, or it's for some later place, up to the first that isn't yet due.
fn Course.moves(self, readings: [Reading], tap: Int) -> List<Move> {
  var moves = List<Move>()
  for from, reading in readings {
    plays_on = reading.place == @places.size - 1 and tap - reading.at > @score.eighth * 3 / 2
    as_extra = if plays_on { @playing_on_cost(reading) } else { extra_tap_misfit }
    extra = Move { from, place: reading.place, misfit: reading.misfit + as_extra, is_extra: true }
    moves.push(extra)
    if @playing_past_misfit(reading, tap) is some(misfit) {
      moves.push(Move { ..extra, place: @places.size - 1, misfit: reading.misfit + misfit })
    }

    for place in reading.place + 1..@places.size {
      late_by = tap - @due(reading, place)
      is_long =
        not @regroups and place == reading.place + 1 and @score.is_long(@places[reading.place].step)
      var misfit = gap_misfit(@score, late_by) + @stride_misfit(reading.place, place)
      if is_long {
        misfit = min(misfit, gap_misfit(@score, late_by - reading.long_excess) + repeat_misfit)
      }

      long_excess = if is_long { some(late_by) } else { none }
      moves.push(Move { from, place, misfit: reading.misfit + misfit, long_excess })
      if late_by < 0 { break }
    }
  }

  moves
}

// Only his first two such taps pay. If all did, the further ahead he got, the likelier it would
// seem that he had kept the bar and split it into more beats.
fn Course.playing_on_cost(self, reading: Reading) -> Int {
  landing = @places[reading.place].step
  paid = reading.hits.count(hit => hit.is_extra and hit.step == landing)
  if paid < 2 { playing_on_misfit } else { 0 }
}

// How unlikely it is that he finished early, missed his last downbeat, and played on to this tap.
fn Course.playing_past_misfit(self, reading: Reading, tap: Int) -> Int? {
  if @regroups or reading.place != @places.size - 2 { return none }
  downbeat = @due(reading, reading.place + 1)
  if downbeat >= @clicks_return() - @score.slack() { return none }
  missed_tap_misfit + gap_misfit(@score, tap - downbeat - (@places[1].at - @places[0].at))
}

fn Course.clicks_return(self) -> Int { @places[0].at + @score.silence * @score.bar_length() }

pub fn gap_misfit(score: Score, error: Int) -> Int { (error * 10).pow(2) / score.eighth.pow(2) }

fn Course.due(self, reading: Reading, place: Int) -> Int {
  reading.at + @places[place].at - @places[reading.place].at
}

// How unlikely it is that he'd tap two places, and none between them.
fn Course.stride_misfit(self, from: Int, to: Int) -> Int {
  if not @regroups { return (to - from - 1) * missed_tap_misfit }
  downbeat = (from / @score.meter.eighths + 1) * @score.meter.eighths
  if downbeat < to {
    return @stride_misfit(from, downbeat) + missed_tap_misfit + @stride_misfit(downbeat, to)
  }

  leaves_a_lone_eighth = to - from == 1 or downbeat - to == 1
  doubt = if from < doubted_bars * @score.meter.eighths { regrouped_tap_misfit } else { 0 }
  (to - from - 1) / long * missed_tap_misfit
    + (if leaves_a_lone_eighth { extra_tap_misfit } else { doubt })
}

// He has missed the beats that were left, but for any that he gave up when the clicks came back.
fn Course.ending_misfit(self, reading: Reading) -> Int {
  var owed = reading.place
  while owed + 1 < @places.size and @due(reading, owed + 1) <= @clicks_return() + @score.slack() {
    owed += 1
  }

  if owed == reading.place { 0 } else { @stride_misfit(reading.place, owed) + missed_tap_misfit }
}
