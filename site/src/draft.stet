// A pattern as it's being typed, before it's known to make sense.
import ./dances { Pattern, Tempo, fastest_tempo, slowest_tempo }
import ./meter { Meter, MeterError, longest_bar, read_groups, shortest_bar, write_groups }
import ./strokes { Stroke, fit_part, has_both_strokes }

// `strokes` isn't cut down to the groups, or retyping those would lose the later beats' strokes.
pub data Draft {
  name: Text = "",
  eighths: Text = "7",
  groups: Text = "",
  tempo: Text = "300",
  strokes: List<Stroke> = [:low],
}

pub type DraftError = no_name | bad_meter(MeterError) | bad_tempo | one_stroke

pub fn Draft.from(pattern: Pattern) -> Draft {
  Draft {
    name: pattern.name,
    eighths: "{pattern.meter.eighths}",
    groups: write_groups(pattern.meter.groups),
    tempo: "{pattern.tempo}",
    strokes: pattern.part(),
  }
}

pub fn Draft.meter(self) -> Meter {
  eighths = @eighths.trim().to_int() else fail MeterError.bad_bar
  Meter(eighths, read_groups(@groups))
}

pub fn Draft.part(self, meter: Meter) -> List<Stroke> { fit_part(@strokes, meter.groups.size) }

pub fn Draft.set_stroke(edit self, beat: Size, stroke: Stroke) {
  @strokes = fit_part(@strokes, max(@strokes.size, beat + 1))
  @strokes[beat] = stroke
}

pub fn Draft.pattern(self) -> Pattern {
  meter = @meter() catch error { fail DraftError.bad_meter(error) }
  strokes = @part(meter)
  if not has_both_strokes(strokes) { fail DraftError.one_stroke }
  number = @tempo.trim().to_int() else fail DraftError.bad_tempo
  tempo = Tempo.of(number) else fail DraftError.bad_tempo
  if @name.is_blank() { fail DraftError.no_name }
  Pattern { name: @name.trim(), meter, tempo, strokes }
}

// What still has to be put right, if anything.
pub fn Draft.problem(self) -> Text? {
  _ = @pattern() catch error {
    return match error {
      :no_name => "Give the dance a name."
      :bad_tempo => "The tempo can be from {slowest_tempo} to {fastest_tempo} eighths a minute."
      :one_stroke => "The part needs at least one low stroke and one high one."
      :bad_meter(:bad_bar) => "A bar can have from {shortest_bar} to {longest_bar} eighths."
      :bad_meter(:no_groups) => "Write the groups, such as 2+2+3."
      :bad_meter(:bad_group) => "Each group is a 2 or a 3. Write a 4 as 2+2."
      :bad_meter(:wrong_sum(sum)) =>
        "These groups add up to {sum}, but the bar has {@eighths.trim()}."
      :bad_meter(:even) => "That's an even meter. It needs both a 2 and a 3."
    }
  }

  none
}
