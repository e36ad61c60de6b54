// A round from top to bottom, with a row for each bar and a dot for each tap.
import ./figures { Dot, DotKind, in_lanes }
import ./hands { Tally }
import ./meter { long }
import ./score { Score }
import ./strokes { Stroke }

// A bar is drawn narrower if that's needed to fit a tap that's far outside it. These are in ms, and
// `width` is the bar's with both of the others.
data Margins { before: Int, after: Int, width: Int }

// `landings` has how late he came out of each silence, once the round is over.
pub view RoundChart(
  score: Score,
  dots: [Dot],
  landings: [Int?],
  current_bar: Int?,
  summary: Str,
  is_two_handed: Bool,
  tally: Tally?,
) {
  live margins = margins_for(score, dots)

  <figure id="round-chart" class="panel">
    <figcaption>
      <h3>"Bar by bar"</h3>
      <span>{summary}</span>
      if tally is some(Tally { judged, wrong }) {
        <span id="strokes-right">"{judged.size - wrong.size} of {judged.size} strokes right"</span>
      }
    </figcaption>
    if not landings.is_empty() {
      <ul class="landings">
        for silence, late_by in landings key silence {
          <li>"Silence {silence + 1}: {landing_text(score, late_by)}"</li>
        }
      </ul>
    }
    <div role="img" aria-label="Each tap beside its beat. {summary}">
      for bar in score.bars() {
        <BarRow
          score={score}
          bar={bar}
          dots={dots.filter(dot => dot.bar == bar)}
          margins={@margins}
          is_current={current_bar == bar}
        />
      }
    </div>
    <div class="legend" aria-hidden="true">
      for kind in DotKind.all {
        <span><span class="dot {kind.name}"></span>{kind.name.replace("_", " ")}</span>
      }
    </div>
    if is_two_handed {
      <div class="legend" aria-hidden="true">
        for stroke in Stroke.all {
          <span><span class="dot {stroke.name}"></span>{stroke.name}</span>
        }
        if tally is not none {
          <span><span class="wrong-stroke"></span>"wrong stroke"</span>
        }
      </div>
    }
  </figure>
}

view BarRow(score: Score, bar: Int, dots: [Dot], margins: Margins, is_current: Bool) {
  meter = score.meter
  is_silent = score.is_silent(bar)
  lanes = in_lanes(dots, margins.width / 20)

  <div class="bar" class.silent={is_silent} class.current={is_current}>
    <small>
      if bar == 0 or is_silent != score.is_silent(bar - 1) {
        if score.silence_of(bar) is some(silence) { "silence {silence + 1}" } else { "clicks" }
      }
    </small>
    <div
      class="track"
      style.margin-left="{percent(margins.before, margins.width)}%"
      style.margin-right="{percent(margins.after, margins.width)}%"
    >
      for beat, group in meter.groups key beat {
        <span
          class="group"
          class.long={group == long}
          style.width="{percent(group, meter.eighths)}%"
        ></span>
      }
      <div class="lanes">
        for index, lane in lanes key index { <Lane bar_length={score.bar_length()} dots={lane}/> }
      </div>
    </div>
  </div>
}

view Lane(bar_length: Int, dots: [Dot]) {
  <div class="lane">
    for index, dot in dots key index {
      if dot.is_wrong_stroke {
        <span class="wrong-stroke" style.left="{percent(dot.tap, bar_length)}%"></span>
      }
      <span
        class="whisker {dot.kind.name}"
        style.left="{percent(dot.start(), bar_length)}%"
        style.right="{100.0 - percent(dot.end(), bar_length)}%"
      ></span>
      <span
        class="dot {dot.kind.name}"
        class.low={dot.stroke == :low}
        class.high={dot.stroke == :high}
        style.left="{percent(dot.tap, bar_length)}%"
      ></span>
    }
  </div>
}

// The style sheet already leaves room for 15% of a bar before it, and 2% after.
fn margins_for(score: Score, dots: [Dot]) -> Margins {
  taps = dots.map(dot => dot.tap)
  before = max(-(taps.min() else 0) - score.bar_length() * 15 / 100, 0)
  after = max((taps.max() else 0) - score.bar_length() * 102 / 100, 0)
  Margins { before, after, width: before + score.bar_length() + after }
}

fn percent(amount: Int, whole: Int) -> F64 { F64(amount * 1000 / whole) / 10.0 }

fn landing_text(score: Score, landing: Int?) -> Text {
  late_by = landing else return "you didn't play to its end"
  if late_by.abs() <= score.slack() { return "you came out with the band" }
  "you came out {late_by.abs()} ms {if late_by < 0 { "ahead of" } else { "behind" }} the band"
}
