// The table of a dance's latest rounds.
import extra/data_table { column }
import ./dances { Dance }
import ./library
import ./practice
import ./wording

pub view History(dance: Dance) {
  live columns = [
    column("number", "No.", sortable: false),
    column("heard", "Result", sortable: false),
    column("speed", "Tempo", sortable: false),
    column("silence", "Silences", sortable: false),
    column("percent_on_time", "On time", sortable: false),
  ]
  live table = data_table.table(dance.rounds.reversed(), round => "{round.number}", @columns)

  <div id="history" class="panel">
    <header>
      <h3>"Latest rounds"</h3>
      if dance.round_to_take_back() is some(round) {
        <button disabled={practice.is_busy} on.click={library.take_back(dance, round)}>
          "Take back round {round.number}"
        </button>
      }
    </header>
    <data_table.Table table={@table} label="Latest rounds" cards={false}>
      view cell(round, field) {
        match field {
          "speed" => "{round.speed}%"
          "silence" => "{wording.bars(round.silence)}"
          "percent_on_time" => "{round.percent_on_time}%"
          "heard" => {
            <span class.success={round.is_clean}>{round.heard}</span>
            if round.is_two_handed { " " <span class="badge">"two hands"</span> }
          }
          else => "{round.number}"
        }
      }
    </data_table.Table>
  </div>
}
