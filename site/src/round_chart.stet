// A round from top to bottom, with a row for each bar and a dot for each tap.
import ./figures { Mark, MarkKind }
import ./meter { long }
import ./score { Score }

pub view RoundChart(score: Score, marks: [Mark], current_bar: Int?, summary: Str) {
  <figure id="round-chart" class="panel">
    <figcaption><h3>"Bar by bar"</h3><span>{summary}</span></figcaption>
    <div role="img" aria-label="Each tap beside its beat. {summary}">
      for bar in score.bars() {
        <BarRow
          score={score}
          bar={bar}
          marks={marks.filter(mark => mark.bar == bar)}
          is_current={current_bar == bar}
        />
      }
    </div>
    <div class="legend" aria-hidden="true">
      for kind in MarkKind.all {
        <span><span class="dot {kind.name}"></span>{kind.name.replace("_", " ")}</span>
      }
    </div>
  </figure>
}

view BarRow(score: Score, bar: Int, marks: [Mark], is_current: Bool) {
  meter = score.meter
  is_silent = score.is_silent(bar)

  <div class="bar" class.silent={is_silent} class.current={is_current}>
    <small>
      if bar == 0 or is_silent != score.is_silent(bar - 1) {
        if is_silent { "silence" } else { "clicks" }
      }
    </small>
    <div class="track">
      for beat, group in meter.groups key beat {
        <span
          class="group"
          class.long={group == long}
          style.width="{percent(score, group * score.eighth)}%"
        ></span>
      }
      for index, mark in marks key index {
        <span
          class="whisker {mark.kind.name}"
          style.left="{percent(score, min(mark.beat, mark.tap))}%"
          style.right="{100.0 - percent(score, max(mark.beat, mark.tap))}%"
        ></span>
        <span class="dot {mark.kind.name}" style.left="{percent(score, mark.tap)}%"></span>
      }
    </div>
  </div>
}

// A time as a share of the bar. A tap that has drifted far outside its bar is drawn at the margin.
fn percent(score: Score, time: Int) -> F64 {
  F64((time * 1000 / score.bar_length()).clamp(-150, 1020)) / 10.0
}
