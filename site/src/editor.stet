// The dialog in which a pattern is entered or changed.
import widgets/dialog
import ./dances { Pattern }
import ./draft { Draft }
import ./drum { Drum }
import ./meter { Meter }
import ./strokes { Stroke }

pub view Editor(original: Pattern?, on.save: Pattern, on.remove, on.close) {
  var typed = original.map(pattern => Draft.from(pattern)) else Draft {}
  live problem = @typed.problem()
  live preview: Meter? = some(@typed.meter()) catch _ { none }
  title = if original is none { "Add a dance" } else { "Edit this dance" }

  fn save() {
    on.save(@typed.pattern() catch _ { return })
  }

  // A stray click outside shouldn't throw away what's been typed.
  <dialog.AlertDialog aria-label={title} on.close={on.close()}>
    <form on.submit={save()}>
      <h2>{title}</h2>
      <label>"Name" <input maxlength="40" autocomplete="off" value={edit @typed.name}/></label>
      <div class="meter-fields">
        <div class="stack">
          <label>"Eighths in a bar" <input inputmode="numeric" value={edit @typed.eighths}/></label>
          <label>
            "Groups" <input inputmode="tel" autocomplete="off" value={edit @typed.groups}/>
          </label>
          <label>
            "Eighths a minute"
            <input inputmode="numeric" value={edit @typed.tempo}/>
          </label>
        </div>
        if @preview is some(meter) {
          <Drum meter={meter} subdivided={[]} position={none} title="{meter.eighths}/8" caption=""/>
        } else {
          <div class="no-drum">"The bar shows here once it adds up."</div>
        }
      </div>
      if @preview is some(meter) {
        <PartPicker part={@typed.part(meter)} on.pick={@typed.set_stroke(value.0, value.1)}/>
      }
      <p id="problem" role="status">{@problem else ""}</p>
      if original is not none {
        <small class="muted">"Changing the groups or the tempo starts its drill over."</small>
      }
      <footer>
        if original is not none {
          <button type="button" class="ghost danger" on.click={on.remove()}>"Remove"</button>
        }
        <button type="button" on.click={on.close()}>"Cancel"</button>
        <button class="primary" disabled={@problem is not none}>"Save"</button>
      </footer>
    </form>
  </dialog.AlertDialog>
}

// Each beat is a column, with its high stroke above its low one.
view PartPicker(part: [Stroke], on.pick: (Size, Stroke)) {
  <fieldset id="part">
    <legend>"Part"</legend>
    for beat, chosen in part key beat {
      <div class="strokes">
        <small aria-hidden="true">"{beat + 1}"</small>
        for stroke in Stroke.all.reversed() {
          <button
            type="button"
            aria-label="Beat {beat + 1} {stroke.name}"
            aria-pressed={stroke == chosen}
            on.click={on.pick((beat, stroke))}
          >
            {stroke.name}
          </button>
        }
      </div>
    }
  </fieldset>
}
