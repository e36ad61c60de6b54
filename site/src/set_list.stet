// The list of dances to choose from.
import icons { Icon }
import extra/sortable { Sortable }
import ./dances { Dance, Pattern }
import ./editor { Editor }
import ./library
import ./meter { long, write_groups }
import ./practice

type Editing = nothing | new_dance | existing(Dance)

var editing = Editing.nothing

pub view SetList() {
  <section id="set-list" aria-label="Set list">
    <h2>"Set list"</h2>
    if library.is_unreadable {
      <p class="alert warning" role="alert">
        "Your saved set list couldn't be read, so these are the starter dances. "
        "Your next round or change starts a new list, and the browser keeps a copy of the old one."
      </p>
    }
    <Sortable
      items={library.all}
      id={dance => dance.id}
      name={dance => dance.pattern.name}
      label="Dances"
      by_handle_only={true}
      on.move={library.reorder(value)}
    >
      view row(dance) {
        <div class="entry">
          <DanceButton dance={dance}/>
          <button
            class="ghost icon small"
            aria-label="Edit {dance.pattern.name}"
            on.click={open_editor(:existing(dance))}
          >
            <Icon name={icons.pencil}/>
          </button>
        </div>
      }
    </Sortable>
    <button on.click={open_editor(:new_dance)}><Icon name={icons.plus}/>"Add a dance"</button>
    if @editing is not :nothing {
      <Editor
        original={if @editing is :existing(dance) { some(dance.pattern) } else { none }}
        on.save={save(value)}
        on.remove={remove()}
        on.close={@editing = :nothing}
      />
    }
  </section>
}

view DanceButton(dance: Dance) {
  pattern = dance.pattern

  <button
    class="plain dance"
    aria-label="Practice {pattern.name}"
    aria-pressed={library.chosen?.id == dance.id}
    on.click={choose(dance.id)}
  >
    <strong>{pattern.name}</strong>
    <small>"{pattern.meter.eighths}/8 · {write_groups(pattern.meter.groups)}"</small>
    <span class="stitches">
      for beat, group in pattern.meter.groups key beat { <span class.long={group == long}></span> }
    </span>
    match dance.standing.mark {
      :unmarked => {}
      :ready => <span class="badge success">"Ready"</span>
      :ready_with_both_hands => <span class="badge success">"Ready, both hands"</span>
    }
  </button>
}

fn choose(id: Int) {
  practice.stop()
  library.choose(id)
  Window.scroll_into_view("stage")
}

fn open_editor(take next: Editing) {
  practice.stop()
  @editing = next
}

fn save(pattern: Pattern) {
  match @editing {
    :nothing => {}
    :new_dance => library.add(pattern)
    :existing(dance) => library.rewrite(dance, pattern)
  }

  @editing = :nothing
}

fn remove() {
  if @editing is :existing(dance) { library.remove(dance.id) }
  @editing = :nothing
}
