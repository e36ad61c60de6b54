// The list of dances to choose from.
import ./dances { Dance }
import ./library
import ./meter { long, write_groups }
import ./practice

pub view SetList() {
  <section id="set-list" class="stack" aria-label="Set list">
    <h2>"Set list"</h2>
    for dance in library.all { <DanceButton dance={dance}/> }
  </section>
}

view DanceButton(dance: Dance) {
  pattern = dance.pattern

  <button
    class="plain dance"
    aria-label="Practice {pattern.name}"
    aria-pressed={library.chosen?.id == dance.id}
    on.click={choose(dance.id)}
  >
    <strong>{pattern.name}</strong>
    <small>"{pattern.meter.eighths}/8 · {write_groups(pattern.meter.groups)}"</small>
    <span class="stitches">
      for beat, group in pattern.meter.groups key beat { <span class.long={group == long}></span> }
    </span>
  </button>
}

fn choose(id: Int) {
  practice.stop()
  library.choose(id)
  Window.scroll_into_view("stage")
}
