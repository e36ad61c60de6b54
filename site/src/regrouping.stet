// Hears a player who keeps the bar but splits it another way, such as 3+2+2 for 2+2+3. His taps lie
// halfway between the written beats, so this goes by the gaps between downbeats and not by matches.
import ./averages { median }
import ./meter { long, short }
import ./performance { Performance }

pub data Regrouping { groups: List<Int>, bars: List<Int> }

// The other grouping that was played most. One bar may be an accident, so it takes two.
pub fn find_regrouping(played: Performance) -> Regrouping? {
  score = played.score
  var bars_by_groups = Map<List<Int>, List<Int>>()
  for bar in score.judged_bars() {
    groups = groups_in(played, bar) else continue
    if groups != score.meter.groups { bars_by_groups.get_or_insert(groups, []).push(bar) }
  }

  candidates = bars_by_groups.map((groups, bars) => Regrouping { groups, bars })
  commonest = try candidates.max_by(candidate => candidate.bars.size)
  if commonest.bars.size >= 2 and is_convincing(played, commonest) { commonest } else { none }
}

// A missed tap leaves a gap of four eighths or more, so it never passes for a grouping.
fn groups_in(played: Performance, bar: Int) -> List<Int>? {
  eighth = played.score.eighth
  groups = (try played.gaps_in(bar)).map(gap => (gap + eighth / 2) / eighth)
  fills_the_bar = groups.sum() == played.score.meter.eighths
  if fills_the_bar and groups.all(group => group == short or group == long) { groups } else { none }
}

// A beat that's just over half an eighth late rounds to a new grouping, but it's only misplaced.
fn is_convincing(played: Performance, regrouping: Regrouping) -> Bool {
  eighth = played.score.eighth
  for beat, length in regrouping.usual_bar(played) {
    if (length - regrouping.groups[beat] * eighth).abs() > eighth * 3 / 10 { return false }
  }

  true
}

pub fn Regrouping.usual_bar(self, played: Performance) -> List<Int> {
  bars = @bars.filter_map(bar => played.gaps_in(bar))
  List.filled_by(
    @groups.size,
    beat => median(bars.map(gaps => gaps[beat])) else panic("a regrouping has bars"),
  )
}
