// A score is the timetable of one round: when each beat falls, and which of them are clicked.
// Times are in milliseconds from the first beat that's to be tapped, so the count-in is negative.
import ./meter { Meter, long }
import ./strokes { Stroke }

pub const count_in_bars = 2
pub const clicked_bars = 2
pub const silence_count = 3

pub type Silence = Int where 1 <= it <= 4  // This is in bars.
pub type EighthLength = Int where 100 <= it <= 1000

// A round has two bars of clicks and then a silence, three times over, and one last bar of clicks.
pub data Score { meter: Meter, eighth: EighthLength, silence: Silence }

pub type Voice = downbeat | beat | subdivision | tap

// A beat or a tap that has a `stroke` sounds low or high.
pub data Click { at: Int, voice: Voice, stroke: Stroke? = none }

pub fn Score.bar_length(self) -> Int { @meter.eighths * @eighth }

pub fn Score.bar_count(self) -> Int { silence_count * (clicked_bars + @silence) + 1 }

pub fn Score.bar_at(self, time: Int) -> Int { time.floor_div(@bar_length()) }

pub fn Score.start(self) -> Int { -count_in_bars * @bar_length() }

pub fn Score.end(self) -> Int { @bar_count() * @bar_length() }

pub fn Score.is_silent(self, bar: Int) -> Bool {
  0 <= bar < @bar_count() and bar % (clicked_bars + @silence) >= clicked_bars
}

pub fn Score.bars(self) -> List<Int> { List.filled_by(@bar_count(), bar => bar) }

pub fn Score.silent_bars(self) -> List<Int> {
  claim every bar: Int {
    result.has(bar) == (0 <= bar < 3 * (2 + @silence) and bar % (2 + @silence) >= 2)
  }

  @bars().filter(bar => @is_silent(bar))
}

// The clicked bars, apart from those in which a player is finding the band again after a silence.
pub fn Score.settled_bars(self) -> List<Int> { @bars().filter(bar => @is_settled(bar)) }

pub fn Score.is_settled(self, bar: Int) -> Bool {
  0 <= bar < @bar_count() and not @is_silent(bar) and not @is_silent(bar - 1)
}

// Whether the clicks come back in this bar.
pub fn Score.is_comeback(self, bar: Int) -> Bool { @is_silent(bar - 1) and not @is_silent(bar) }

// All the bars but those in which he's finding the band again.
pub fn Score.judged_bars(self) -> List<Int> { @settled_bars() + @silent_bars() }

// Which silence a bar is in. They're numbered from 0.
pub fn Score.silence_of(self, bar: Int) -> Int? {
  if @is_silent(bar) { bar / (clicked_bars + @silence) } else { none }
}

pub fn Score.first_bar_of(self, silence: Int) -> Int {
  silence * (clicked_bars + @silence) + clicked_bars
}

pub fn Score.bars_of(self, silence: Int) -> List<Int> {
  claim result.size == @silence
  claim every index, bar in result { bar == silence * (2 + @silence) + 2 + index }

  List.filled_by(@silence, bar => @first_bar_of(silence) + bar)
}

// A step is a beat's number in the whole round, so in 2+2+3 the second bar begins with step 3.
pub fn Score.step_count(self) -> Int { @step(@bar_count(), 0) }

pub fn Score.step(self, bar: Int, beat: Int) -> Int { bar * @meter.groups.size + beat }

pub fn Score.steps(self) -> List<Int> { List.filled_by(@step_count(), step => step) }

// The downbeat with which the clicks come back.
pub fn Score.step_after(self, silence: Int) -> Int { @step(@first_bar_of(silence) + @silence, 0) }

// Whether this step begins or ends a beat of a silent bar.
pub fn Score.measures_a_silence(self, step: Int) -> Bool {
  @is_silent(@bar_of(step)) or @is_silent(@bar_of(step - 1))
}

pub fn Score.bar_of(self, step: Int) -> Int { step.floor_div(@meter.groups.size) }

pub fn Score.beat_of(self, step: Int) -> Int { step.floor_mod(@meter.groups.size) }

pub fn Score.is_long(self, step: Int) -> Bool { @meter.groups[@beat_of(step)] == long }

pub fn Score.time_of(self, step: Int) -> Int {
  @bar_of(step) * @bar_length() + @meter.start_of(@beat_of(step)) * @eighth
}

// How far off a tap or a beat's length may be and still be right. That's three tenths of an eighth,
// but never less than a good player's hand wobbles.
pub fn Score.slack(self) -> Int { max(@eighth * 3 / 10, 40) }

// How far from the band a player may come out of a silence, and still come in with it.
pub fn Score.landing_slack(self) -> Int { @eighth * 7 / 10 }

// These say what should sound, and share no helper with the code that they judge. A `tick` is one
// of a beat's eighths, counted from 0.
spec fn should_sound(score: Score, subdivided: [Int], bar: Int, beat: Int, tick: Int) -> Bool {
  bar < 0 or (bar % (2 + score.silence) < 2 and (tick == 0 or subdivided.has(beat)))
}

spec fn is_click_of(score: Score, click: Click, bar: Int, beat: Int, tick: Int) -> Bool {
  click.at == (bar * score.meter.eighths + score.meter.groups[..beat].sum() + tick) * score.eighth
    and (click.voice == :subdivision) == (tick > 0)
    and (click.voice == :downbeat) == (tick == 0 and beat == 0)
    and click.voice != :tap
}

spec fn is_planned(score: Score, subdivided: [Int], click: Click) -> Bool {
  opaque
  any bar in -2..=3 * (2 + score.silence) {
    any beat in 0..score.meter.groups.size {
      any tick in 0..score.meter.groups[beat] {
        should_sound(score, subdivided, bar, beat, tick)
          and is_click_of(score, click, bar, beat, tick)
      }
    }
  }
}

spec fn sounds_in_full(
  score: Score,
  subdivided: [Int],
  clicks: [Click],
  bar: Int,
  beat: Int,
) -> Bool {
  every tick in 0..score.meter.groups[beat] {
    if should_sound(score, subdivided, bar, beat, tick) {
      any click in clicks { is_click_of(score, click, bar, beat, tick) }
    }
  }
}

spec fn is_in_a_silence(score: Score, time: Int) -> Bool {
  opaque
  time >= 0 and (time / (score.meter.eighths * score.eighth)) % (2 + score.silence) >= 2
}

// All that sounds in a round. The beats in `subdivided` have each of their eighths ticked out.
pub fn Score.clicks(self, subdivided: [Int]) -> List<Click> {
  // A silent bar has no clicks.
  claim every click in result { not is_in_a_silence(self, click.at) }

  // After the count-in, only the plan's beats are ticked out.
  claim every click in result { is_planned(self, subdivided, click) }

  // Nothing that should sound is left out.
  claim every bar in -2..=3 * (2 + @silence) {
    every beat in 0..@meter.groups.size { sounds_in_full(self, subdivided, result, bar, beat) }
  }

  var clicks = List<Click>()
  for bar in -count_in_bars..@bar_count() {
    if not @is_silent(bar) { clicks.append(@clicks_in(bar, subdivided)) }
  }

  clicks
}

fn Score.clicks_in(self, bar: Int, subdivided: [Int]) -> List<Click> {
  proved require -2 <= bar <= 3 * (2 + @silence) and (bar < 0 or bar % (2 + @silence) < 2)
  claim every click in result {
    is_planned(self, subdivided, click) and not is_in_a_silence(self, click.at)
  }

  claim every beat in 0..@meter.groups.size { sounds_in_full(self, subdivided, result, bar, beat) }

  var clicks = List<Click>()
  for beat in 0..@meter.groups.size {
    is_count_in = bar < 0
    step = @step(bar, beat)
    prove step.floor_div(@meter.groups.size) == bar and step.floor_mod(@meter.groups.size) == beat
    more = @clicks_of(step, is_count_in or subdivided.has(beat))
    prove every tick, click in more {
      is_planned(self, subdivided, click) and not is_in_a_silence(self, click.at)
    } by {
      sounds_as_planned(self, subdivided, click, bar, beat, tick)
    }

    clicks.append(more)
  }

  clicks
}

proof fn sounds_as_planned(
  score: Score,
  subdivided: [Int],
  click: Click,
  bar: Int,
  beat: Int,
  tick: Int,
) {
  require -2 <= bar <= 3 * (2 + score.silence)
  require 0 <= beat < score.meter.groups.size and 0 <= tick < score.meter.groups[beat]
  require should_sound(score, subdivided, bar, beat, tick)
    and is_click_of(score, click, bar, beat, tick)
  claim is_planned(score, subdivided, click)
  claim not is_in_a_silence(score, click.at)

  // A beat ends within its bar, so its clicks can't spill into the next.
  spec groups = score.meter.groups
  prove groups.sum() == groups[..beat].sum() + groups[beat] + groups[beat + 1..].sum()
  prove 0 <= groups[..beat].sum() + tick < score.meter.eighths
}

// To hear how a dance goes, a round is played up to its first silence.
pub fn Score.sample_end(self) -> Int { clicked_bars * @bar_length() }

pub fn Score.sample_clicks(self) -> List<Click> {
  @clicks([]).filter(click => click.at < @sample_end())
}

pub fn Score.clicks_of(self, step: Int, is_subdivided: Bool) -> List<Click> {
  spec beats = @meter.groups.size
  claim result.size == if is_subdivided { @meter.groups[step.floor_mod(beats)] } else { 1 }
  claim every tick, click in result {
    is_click_of(self, click, step.floor_div(beats), step.floor_mod(beats), tick)
  }

  beat = @beat_of(step)
  List.filled_by(if is_subdivided { @meter.groups[beat] } else { 1 }, tick => Click {
    at: @time_of(step) + tick * @eighth,
    voice: if tick > 0 { :subdivision } else if beat == 0 { :downbeat } else { :beat },
  })
}

// The same clicks, but each beat before the time `until` has its stroke of the part.
pub fn Score.with_part(self, clicks: [Click], part: [Stroke], until: Int) -> List<Click> {
  // The part adds no click and moves none, so silences stay silent.
  claim result.size == clicks.size
  claim every index, click in result {
    click.at == clicks[index].at and click.voice == clicks[index].voice
  }

  clicks.map(click => {
    eighths = click.at.floor_mod(@bar_length()) / @eighth
    beat = @meter.beats().first_where(beat => @meter.start_of(beat) == eighths)
    Click { ..click, stroke: if click.at < until { beat.map(known => part[known]) } else { none } }
  })
}
