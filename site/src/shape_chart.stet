// The player's usual bar under the band's, to one scale.
import ./figures { BarShape, band_shape, length_summary, player_shape, silent_shapes }
import ./meter { long }
import ./performance { Performance }

pub view ShapeChart(played: Performance) {
  score = played.score
  clicked = player_shape(played, score.settled_bars())
  silent = silent_shapes(played)
  widest_silent = silent.filter_map(row => row.shape?.lengths.sum()).max() else 0
  widest = max(score.bar_length(), max(clicked?.lengths.sum() else 0, widest_silent))

  <figure id="shape-chart" class="panel">
    <figcaption>
      <h3>"Your usual bar, in ms"</h3>
      if length_summary(played) is some(summary) { <span>{summary}</span> }
    </figcaption>
    <ShapeRow label="The band" shape={band_shape(score)} widest={widest}/>
    <ShapeRow label="With clicks" shape={clicked} widest={widest}/>
    for index, row in silent key index {
      <ShapeRow label={row.label} shape={row.shape} widest={widest}/>
    }
  </figure>
}

view ShapeRow(label: Str, shape: BarShape?, widest: Int) {
  <div class="shape">
    <small>{label}</small>
    if shape is some(known) {
      <div class="lengths" class.crowded={known.lengths.size > 7}>
        for beat, length in known.lengths key beat {
          <div
            class.long={known.groups.get(beat) == long}
            style.width="{F64(length * 1000 / widest) / 10.0}%"
          >
            "{length}"
          </div>
        }
      </div>
    } else {
      <p class="muted">"Too few beats to measure"</p>
    }
  </div>
}
