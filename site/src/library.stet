// The set list as it's saved in this browser, and the dance that's being practiced.
import storage
import ./dances { starter_set }
import ./outcome { Outcome }

live saved = storage.slot("set-list", starter_set())

var chosen_id: Int? = none

pub live all = @saved.value.dances
pub live chosen = @all.get(@all.find_where(dance => dance.id == @chosen_id) else 0)

pub fn choose(id: Int) { @chosen_id = id }

pub fn record(outcome: Outcome) { @saved.change(it => it.record(outcome.dance, outcome.next)) }
