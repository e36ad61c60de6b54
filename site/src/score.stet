// A score is the timetable of one round: when each beat falls, and which of them are clicked.
// Times are in milliseconds from the first beat that's to be tapped, so the count-in is negative.
import ./meter { Meter, long }

pub const count_in_bars = 2
pub const clicked_bars = 2
pub const silence_count = 3

pub type Silence = Int where 1 <= it <= 4  // This is in bars.
pub type EighthLength = Int where 100 <= it <= 1000

// A round has two bars of clicks and then a silence, three times over, and one last bar of clicks.
pub data Score { meter: Meter, eighth: EighthLength, silence: Silence }

pub type Voice = downbeat | beat | subdivision | tap
pub data Click { at: Int, voice: Voice }

pub fn Score.bar_length(self) -> Int { @meter.eighths * @eighth }

pub fn Score.bar_count(self) -> Int { silence_count * (clicked_bars + @silence) + 1 }

pub fn Score.bar_at(self, time: Int) -> Int { time.floor_div(@bar_length()) }

pub fn Score.start(self) -> Int { -count_in_bars * @bar_length() }

pub fn Score.end(self) -> Int { @bar_count() * @bar_length() }

pub fn Score.is_silent(self, bar: Int) -> Bool {
  0 <= bar < @bar_count() and bar % (clicked_bars + @silence) >= clicked_bars
}

pub fn Score.bars(self) -> List<Int> { List.filled_by(@bar_count(), bar => bar) }

pub fn Score.silent_bars(self) -> List<Int> { @bars().filter(bar => @is_silent(bar)) }

// The clicked bars, apart from those in which a player is finding the band again after a silence.
pub fn Score.settled_bars(self) -> List<Int> {
  @bars().filter(bar => not @is_silent(bar) and not @is_silent(bar - 1))
}

// Which silence a bar is in. They're numbered from 0.
pub fn Score.silence_of(self, bar: Int) -> Int? {
  if @is_silent(bar) { bar / (clicked_bars + @silence) } else { none }
}

pub fn Score.first_bar_of(self, silence: Int) -> Int {
  silence * (clicked_bars + @silence) + clicked_bars
}

pub fn Score.bars_of(self, silence: Int) -> List<Int> {
  List.filled_by(@silence, bar => @first_bar_of(silence) + bar)
}

// A step is a beat's number in the whole round, so in 2+2+3 the second bar begins with step 3.
pub fn Score.step_count(self) -> Int { @step(@bar_count(), 0) }

pub fn Score.step(self, bar: Int, beat: Int) -> Int { bar * @meter.groups.size + beat }

pub fn Score.steps(self) -> List<Int> { List.filled_by(@step_count(), step => step) }

// The downbeat with which the clicks come back.
pub fn Score.step_after(self, silence: Int) -> Int { @step(@first_bar_of(silence) + @silence, 0) }

pub fn Score.bar_of(self, step: Int) -> Int { step.floor_div(@meter.groups.size) }

pub fn Score.beat_of(self, step: Int) -> Int { step.floor_mod(@meter.groups.size) }

pub fn Score.is_long(self, step: Int) -> Bool { @meter.groups[@beat_of(step)] == long }

pub fn Score.time_of(self, step: Int) -> Int {
  @bar_of(step) * @bar_length() + @meter.start_of(@beat_of(step)) * @eighth
}

// How far off a tap or a beat's length may be and still be right. That's three tenths of an eighth,
// but never less than a good player's hand wobbles.
pub fn Score.slack(self) -> Int { max(@eighth * 3 / 10, 40) }

// All that sounds in a round. The beats in `subdivided` have each of their eighths ticked out.
pub fn Score.clicks(self, subdivided: [Int]) -> List<Click> {
  var clicks = List<Click>()
  for step in @step(-count_in_bars, 0)..@step_count() {
    if @is_silent(@bar_of(step)) { continue }
    is_count_in = step < 0
    clicks.append(@clicks_of(step, is_count_in or subdivided.has(@beat_of(step))))
  }

  clicks
}

// To hear how a dance goes, a round is played up to its first silence.
pub fn Score.sample_end(self) -> Int { clicked_bars * @bar_length() }

pub fn Score.sample_clicks(self) -> List<Click> {
  @clicks([]).filter(click => click.at < @sample_end())
}

pub fn Score.clicks_of(self, step: Int, is_subdivided: Bool) -> List<Click> {
  beat = @beat_of(step)
  List.filled_by(if is_subdivided { @meter.groups[beat] } else { 1 }, part => Click {
    at: @time_of(step) + part * @eighth,
    voice: if part > 0 { :subdivision } else if beat == 0 { :downbeat } else { :beat },
  })
}
