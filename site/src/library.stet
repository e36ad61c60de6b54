// The set list as it's saved in this browser, and the dance that's being practiced.
import storage
import extra/sortable { Move }
import widgets/toasts
import ./coach { Plan }
import ./dances { Dance, Pattern, Round, starter_set }
import ./outcome { Outcome }

live saved = storage.slot("set-list", starter_set())

var chosen_id: Int? = none

pub live is_unreadable = @saved.is_unreadable
pub live all = @saved.value.dances
pub live chosen = @all.get(@all.find_where(dance => dance.id == @chosen_id) else 0)

pub fn choose(id: Int) { @chosen_id = id }

pub fn record(outcome: Outcome) -> Round? { @saved.change(it => outcome.record_in(edit it)) }

pub fn take_back(dance: Dance, round: Round) {
  named = "round {round.number} of {dance.pattern.name}"
  if @saved.change(it => it.take_back(dance.id, round)) {
    toasts.show("Took back {named}")
  } else {
    toasts.show("Couldn't take back {named}, since another tab has changed it", kind: :warning)
  }
}

pub fn add(pattern: Pattern) { @chosen_id = @saved.change(it => it.add(pattern)) }

pub fn rewrite(opened: Dance, typed: Pattern) { @saved.change(it => it.rewrite(opened, typed)) }

pub fn set_plan(id: Int, plan: Plan) {
  @saved.change(it => {
    if edit it.dances.first_where(dance => dance.id == id) is some(dance) {
      dance.standing.plan = plan
    }
  })
}

pub fn set_two_handed(id: Int, is_on: Bool) {
  @saved.change(it => {
    if edit it.dances.first_where(dance => dance.id == id) is some(dance) {
      dance.set_two_handed(is_on)
    }
  })
}

pub fn reorder(move: Move<Int>) {
  // If the first dance was only chosen for being first, it stays chosen wherever it goes.
  @chosen_id = @chosen?.id
  @saved.change(it => move.apply(edit it.dances, dance => dance.id))
}

pub action remove(id: Int) {
  overlap if running

  place = @all.find_where(dance => dance.id == id) else return
  removed = @all[place]
  @saved.change(it => it.dances.retain(dance => dance.id != id))
  if await toasts.show_with_button("Removed {removed.pattern.name}", "Undo") {
    @saved.change(it => it.put_back(removed, place))
  }
}
