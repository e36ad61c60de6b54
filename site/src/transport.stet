// Plays one run of clicks at a time, and notes when the taps come. Times are in ms, on the run's
// own clock.
import browser
import ./score { Click }
import ./speaker { Speaker }
import ./strokes { Stroke, Tap }

pub data NoSound {}

// This is none until the sound has been started, and after it has ended.
pub var now: Int? = none
pub var taps: List<Tap> = []

// The page's time at which the run's clock reads 0.
var origin: F64? = none

pub fn run(clicks: [Click], from: Int, to: Int) {
  stop()
  :starts_in(lead) = await Speaker.play(clicks.map(click => Click { ..click, at: click.at - from }))
    else fail NoSound {}
  zero = window.performance.now() + lead - F64(from)
  @origin = zero
  loop {
    time = whole_ms(await Window.next_frame() - zero)
    if time >= to { break }
    @now = time
  }

  (@now, @origin) = (none, none)
}

pub fn stop() {
  Speaker.hush()
  (@now, @origin, @taps) = (none, none, [])
}

// The event's own time stamp says when the finger landed, however long its handler had to wait.
pub fn tap(time_stamp: F64, stroke: Stroke) {
  time = whole_ms(time_stamp - (@origin else return))

  // Two fingers that land together are one tap, with the first one's stroke.
  if @taps.last() is some(last) and time - last.at < 60 { return }
  @taps.push(Tap { at: time, stroke })
}

fn whole_ms(time: F64) -> Int {
  time.round().to_int() else panic("the page's clock is finite")
}
