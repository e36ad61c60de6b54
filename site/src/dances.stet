// The band's set list, and how far the player has come with each dance.
import fields
import json { Json }
import ./coach { Plan }
import ./meter { Meter }
import ./score { Click, Score }
import ./strokes { Stroke, fit_part, has_both_strokes }

part saved_dances

pub const slowest_tempo = 100
pub const fastest_tempo = 600

pub type Tempo = Int where slowest_tempo <= it <= fastest_tempo  // This is in eighths a minute.

// `strokes` is whatever was saved, which an old or a damaged save may not fit to the meter. So it's
// only read through `part()`.
pub data Pattern is Json { name: Text, meter: Meter, tempo: Tempo, strokes: List<Stroke> = [:low] }

pub data Round is Json {
  id: Int = 0,  // Unlike its number, this is never given to another round. An old save's are all 0.
  number: Int,
  speed: Int,
  silence: Int,
  percent_on_time: Int,
  heard: Text,
  is_clean: Bool,
  is_two_handed: Bool = false,
}

pub Round is fields.Fields

// A dance is ready if its latest round was the hardest, clean, and with the band. It's ready with
// both hands if that round was two-handed too, and had today's part.
pub type Mark = unmarked | ready | ready_with_both_hands

// How far he has come with a dance, which is what counting a round replaces.
pub data Standing { plan: Plan = Plan {}, mark: Mark = :unmarked }

pub data Dance {
  key id: Int,
  pattern: Pattern,
  standing: Standing = Standing {},
  rounds: List<Round> = [],
  is_two_handed: Bool = false,
  // This is kept while the round can be taken back.
  before_latest_round: Standing? = none,
}

// Dances and rounds both get their ids from `next_id`.
pub data SetList is Json { dances: List<Dance> = [], next_id: Int = 1 }

pub fn Pattern.part(self) -> List<Stroke> {
  // Whatever was saved, each beat has exactly one stroke, and there's at least one of each kind.
  claim result.size == @meter.groups.size
  claim result.has(:low) and result.has(:high)

  // A part that fits is left as it is.
  claim if @strokes.size == @meter.groups.size and @strokes.has(:low) and @strokes.has(:high) {
    result == @strokes
  }

  part = fit_part(@strokes, @meter.groups.size)
  if has_both_strokes(part) { part } else { fit_part([:low], @meter.groups.size) }
}

// The tempo of the next round, which may be below the band's.
pub fn Dance.tempo(self) -> Int { @pattern.tempo * @standing.plan.speed / 100 }

pub fn Dance.score(self) -> Score {
  eighth = (60_000 + @tempo() / 2) / @tempo()
  Score { meter: @pattern.meter, eighth, silence: @standing.plan.silence }
}

// All that sounds in the next round. With two hands, the count-in sounds the part, and the plan may
// have the other clicks do so.
pub fn Dance.clicks(self) -> List<Click> {
  // Two hands add no click and move none, so silences stay silent.
  spec plain = @score().clicks(@standing.plan.subdivided)
  claim result.size == plain.size
  claim every index, click in result {
    click.at == plain[index].at and click.voice == plain[index].voice
  }

  score = @score()
  clicks = score.clicks(@standing.plan.subdivided)
  if not @is_two_handed { return clicks }
  score.with_part(clicks, @pattern.part(), if @standing.plan.sounds_part { score.end() } else { 0 })
}

pub fn Dance.sample_clicks(self) -> List<Click> {
  score = @score()
  clicks = score.sample_clicks()
  if @is_two_handed { score.with_part(clicks, @pattern.part(), score.end()) } else { clicks }
}

// Whether this is the same dance with the same music, whatever it's called by now.
pub fn Dance.is_same_as(self, other: Dance) -> Bool {
  @id == other.id
    and @pattern.meter == other.pattern.meter
    and @pattern.tempo == other.pattern.tempo
}

// Whether this dance still has the music of a round of `played`. Only two hands play the part.
pub fn Dance.has_music_of(self, played: Dance) -> Bool {
  @is_same_as(played) and (not played.is_two_handed or @pattern.part() == played.pattern.part())
}

// Whether a round that began as `played` can go on, and count for this dance.
pub fn Dance.is_set_up_for(self, played: Dance) -> Bool {
  @has_music_of(played) and @is_two_handed == played.is_two_handed
}

pub fn Dance.set_two_handed(edit self, is_on: Bool) {
  // Turning it off drops the help with the part, also from the plan that taking a round back would
  // restore. The switch changes nothing else.
  spec was = old @standing
  spec standing = Standing {
    ..was,
    plan: Plan { ..was.plan, sounds_part: is_on and was.plan.sounds_part },
  }

  spec before_latest_round = (old @before_latest_round).map(before => Standing {
    ..before,
    plan: Plan { ..before.plan, sounds_part: is_on and before.plan.sounds_part },
  })

  claim self == Dance { ..old self, is_two_handed: is_on, standing, before_latest_round }

  @is_two_handed = is_on
  if is_on { return }
  @standing.plan.sounds_part = false
  if edit @before_latest_round is some(before) { before.plan.sounds_part = false }
}

pub fn Dance.round_to_take_back(self) -> Round? {
  if @before_latest_round is none { none } else { @rounds.last() }
}

// Whether a round that this dance once listed has gone, other than by being pushed off the list.
pub fn Dance.has_lost(self, round: Round) -> Bool {
  is_pushed_off = @rounds.first() is some(oldest) and oldest.number > round.number
  not is_pushed_off and not @rounds.has(round)
}

// Returns false if that's no longer the round to take back, as when another tab got there first.
pub fn SetList.take_back(edit self, dance_id: Int, round: Round) -> Bool {
  // A press works just if it names the dance's newest round, and that can still be taken back.
  claim result == any dance in old @dances {
    dance.id == dance_id and dance.rounds.last() == round and dance.before_latest_round is not none
  }

  claim if result { self != old self } else { identical(self, old self) }

  // No other dance changes, and no id is given out again.
  claim @dances.size == (old @dances).size and @next_id == old @next_id
  claim every index, was in old @dances {
    @dances[index] == was or (was.id == dance_id and is_taken_back(round, was, @dances[index]))
  }

  place = @dances.find_where(dance => dance.id == dance_id and dance.round_to_take_back() == round)
    else return false
  edit dance = @dances[place]
  dance.standing = dance.before_latest_round.take() else panic("it has a round to take back")
  _ = dance.rounds.pop()
  true
}

// Just that round has gone, the plan and the mark are those from before it, and there's no going
// back any further.
spec fn is_taken_back(round: Round, was: Dance, now: Dance) -> Bool {
  was.rounds == now.rounds + [round]
    and was.before_latest_round is some(before)
    and now == Dance { ..was, rounds: now.rounds, standing: before, before_latest_round: none }
}

pub fn SetList.add(edit self, take pattern: Pattern) -> Int {
  @dances.push(Dance { id: @next_id, pattern })
  @next_id += 1
  @next_id - 1
}

// `opened` is the dance as it was when he began to edit it. Another tab may have changed or removed
// it since, so it's put back if need be, and gets only the changes that he made.
pub fn SetList.rewrite(edit self, opened: Dance, typed: Pattern) {
  @put_back(opened, @dances.size)
  if edit @dances.first_where(dance => dance.id == opened.id) is some(dance) {
    dance.rewrite(opened.pattern, typed)
  }
}

// What was learned about one rhythm says nothing about another, so only a new name or part keeps
// it.
fn Dance.rewrite(edit self, opened: Pattern, typed: Pattern) {
  spec has_same_rhythm = typed.meter == opened.meter and typed.tempo == opened.tempo

  // If he left the music alone, nothing but the name changes.
  claim if has_same_rhythm and typed.part() == opened.part() {
    self == Dance { ..old self, pattern: Pattern { ..old @pattern, name: @pattern.name } }
  }

  // A new part keeps the plan, the rounds and Ready.
  claim if has_same_rhythm {
    @standing.plan == old @standing.plan
      and @rounds == old @rounds
      and (@standing.mark == :unmarked) == (old @standing.mark == :unmarked)
  }

  // "Both hands" outlasts an edit only if the part does.
  claim (@standing.mark == :ready_with_both_hands)
    == (old @standing.mark == :ready_with_both_hands
      and @is_same_as(old self)
      and @pattern.part() == old @pattern.part())

  // Nor can taking a round back bring it to a new part, or bring anything to a new rhythm.
  claim @before_latest_round
    == if @is_same_as(old self) {
      (old @before_latest_round).map(before => Standing {
        ..before,
        mark: if before.mark == :ready_with_both_hands and @pattern.part() != old @pattern.part() {
          :ready
        } else {
          before.mark
        },
      })
    } else {
      none
    }

  pattern = Pattern {
    name: if typed.name == opened.name { @pattern.name } else { typed.name },
    meter: if typed.meter == opened.meter { @pattern.meter } else { typed.meter },
    tempo: if typed.tempo == opened.tempo { @pattern.tempo } else { typed.tempo },
    strokes: merge_strokes(opened, typed, @pattern),
  }

  if pattern.part() != @pattern.part() {
    @standing.drop_both_hands()
    if edit @before_latest_round is some(before) { before.drop_both_hands() }
  }

  fresh = Dance { id: @id, pattern, is_two_handed: @is_two_handed, before_latest_round: none }
  if @is_same_as(fresh) { @pattern = fresh.pattern } else { self = fresh }
}

fn Standing.drop_both_hands(edit self) {
  if @mark == :ready_with_both_hands { @mark = :ready }
}

// Another tab's part is kept unless he changed a stroke, and then on any beats that his lacks.
fn merge_strokes(opened: Pattern, typed: Pattern, saved: Pattern) -> List<Stroke> {
  (his, theirs) = (typed.part(), saved.part())
  is_changed = his != fit_part(opened.part(), his.size)
  if not is_changed and typed.meter == opened.meter { return saved.strokes }
  merged = if is_changed { his + theirs[min(his.size, theirs.size)..] } else { theirs }

  // One tab's part may be all one stroke, once it's cut down to the other's groups.
  for_the_groups = if typed.meter == opened.meter { theirs } else { his }
  part = fit_part(merged, for_the_groups.size)
  if has_both_strokes(part) { part } else { for_the_groups }
}

pub fn SetList.put_back(edit self, take dance: Dance, place: Int) {
  if @dances.all(other => other.id != dance.id) { @dances.insert(min(place, @dances.size), dance) }
}

pub fn starter_set() -> SetList {
  var set_list = SetList {}
  _ = set_list.add(traditional("Račenica", [2, 2, 3], 300))
  _ = set_list.add(traditional("Lesno", [3, 2, 2], 200))
  _ = set_list.add(traditional("Čoček", [2, 2, 2, 3], 320, strokes: [:low, :high, :low, :high]))
  _ = set_list.add(traditional("Pajduška", [2, 3], 300))
  _ = set_list.add(traditional("Kopanica", [2, 2, 3, 2, 2], 375, strokes: [
    :low, :high, :low, :high, :high,
  ]))
  set_list
}

fn traditional(name: Str, groups: [Int], tempo: Tempo, strokes: [Stroke] = [:low]) -> Pattern {
  meter = Meter(groups.sum(), groups) catch _ { panic("a traditional dance has a valid meter") }
  Pattern { name, meter, tempo, strokes }
}
