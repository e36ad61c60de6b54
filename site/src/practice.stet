// What the player is doing now.
import ./dances { Dance, Round }
import ./library
import ./outcome { Outcome, judge_round }
import ./transport
import ./warm_up { WarmUpError }

pub type Activity =
  | resting
  | listening(Dance)
  | warming_up
  | playing(dance: Dance, delay: Int)
  | replaying(Outcome)

pub type Notice = no_sound | interrupted | warm_up_failed(WarmUpError) | warmed_up

// `listed` is the round as the dance's latest rounds have it, if it counted.
data LastRound { outcome: Outcome, listed: Round? }

pub var activity = Activity.resting
pub var notice: Notice? = none

// This isn't saved, since he may have other headphones on next time.
pub var delay: Int? = none

var last_round: LastRound? = none

// A round's outcome shows until the next round, for as long as its dance is the chosen one.
pub live outcome = if @last_round is some(last)
    and library.chosen?.has_music_of(last.outcome.dance) == true {
  some(last.outcome)
} else {
  none
}

pub live is_busy = @activity is not :resting

pub fn listen(dance: Dance) { begin(:listening(dance)) }

pub fn start_warm_up() { begin(:warming_up) }

// There's no round without a measured delay, so the first start is a warm-up.
pub fn start(dance: Dance) {
  measured = @delay else return start_warm_up()
  @last_round = none
  begin(:playing(dance, measured))
}

pub fn replay() { begin(:replaying(@outcome else return)) }

pub fn stop() {
  begin.stop()
  transport.stop()
  (@activity, @notice) = (:resting, none)
}

action begin(next: Activity) {
  restart if running

  (@activity, @notice) = (next, none)
  {
    match next {
      :resting => {}
      :listening(dance) => await transport.run(
        dance.sample_clicks(),
        dance.score().start(),
        dance.score().sample_end(),
      )
      :warming_up => await run_warm_up()
      :playing(dance, measured) => await run_round(dance, measured)
      :replaying(judged) => await run_replay(judged)
    }
  } catch _ {
    @notice = :no_sound
  }

  @activity = :resting
}

fn run_warm_up() {
  await transport.run(warm_up.clicks(), 0, warm_up.end)
  @delay = warm_up.measure_delay(transport.taps.map(tap => tap.at)) catch error {
    @notice = :warm_up_failed(error)
    return
  }

  @notice = :warmed_up
}

fn run_round(dance: Dance, measured: Int) {
  score = dance.score()

  // The last tap is as late as all the others, so the round waits for it.
  await transport.run(dance.clicks(), score.start(), score.end() + max(measured, 0))
  judged = judge_round(dance, transport.taps, measured)
  listed = library.record(judged)
  @last_round = LastRound { outcome: judged, listed }
}

fn run_replay(judged: Outcome) {
  played = judged.played
  start = min(played.hits.first()?.at else 0, 0)
  await transport.run(judged.replay(), start, played.score.end())
}

// Taps can't reach a page that's been left, and they mustn't count as missed.
task stop_when_left {
  run while @is_busy

  await Window.wait_for(["blur", "visibilitychange"])
  stop()
  @notice = :interrupted
}

// Another tab may change or remove the dance that's being played.
task stop_when_the_dance_goes {
  run while @activity is :playing(dance, _) and library.chosen?.is_set_up_for(dance) != true

  stop()
}

// A round's verdict, charts and replay go with it, whichever tab takes it back.
task forget_a_round_that_is_taken_back {
  run while @last_round is some(last)
    and last.listed is some(round)
    and library.all.any(dance => dance.is_same_as(last.outcome.dance) and dance.has_lost(round))

  if @activity is :replaying(_) { stop() }
  @last_round = none
}
