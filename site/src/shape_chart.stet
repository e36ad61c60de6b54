// The player's usual bar under the band's, to one scale.
import ./figures { BarShape, band_shape, player_shape }
import ./meter { long }
import ./performance { Performance }

pub view ShapeChart(played: Performance) {
  score = played.score
  clicked = player_shape(played, score.settled_bars())
  silent = player_shape(played, score.silent_bars())
  widest = max(score.bar_length(), max(clicked?.lengths.sum() else 0, silent?.lengths.sum() else 0))

  <figure id="shape-chart" class="panel">
    <figcaption>
      <h3>"Your usual bar, in ms"</h3>
      if silent is some(shape) {
        <span>{length_text(shape.lengths.sum() - score.bar_length())}</span>
      }
    </figcaption>
    <ShapeRow label="The band" shape={band_shape(score)} widest={widest}/>
    <ShapeRow label="With clicks" shape={clicked} widest={widest}/>
    <ShapeRow label="In silence" shape={silent} widest={widest}/>
  </figure>
}

view ShapeRow(label: Str, shape: BarShape?, widest: Int) {
  <div class="shape">
    <small>{label}</small>
    if shape is some(known) {
      <div class="lengths" class.crowded={known.lengths.size > 7}>
        for beat, length in known.lengths key beat {
          <div
            class.long={known.groups.get(beat) == long}
            style.width="{F64(length * 1000 / widest) / 10.0}%"
          >
            "{length}"
          </div>
        }
      </div>
    } else {
      <p class="muted">"Too few beats to measure"</p>
    }
  </div>
}

fn length_text(excess: Int) -> Text {
  if excess == 0 { return "Silent bars were just the right length" }
  "Silent bars were {excess.abs()} ms {if excess < 0 { "short" } else { "long" }}"
}
