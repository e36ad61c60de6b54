// What the player is doing now.
import ./dances { Dance }
import ./score { Click, Score }
import ./transport
import ./warm_up { WarmUpError }

pub type Activity = resting | listening(Score) | warming_up
pub type Notice = no_sound | interrupted | warm_up_failed(WarmUpError) | warmed_up

pub var activity = Activity.resting
pub var notice: Notice? = none

// This isn't saved, since he may have other headphones on next time.
pub var delay: Int? = none

pub live is_busy = @activity is not :resting

pub fn listen(dance: Dance) { begin(:listening(dance.score())) }

pub fn start_warm_up() { begin(:warming_up) }

pub fn stop() {
  begin.stop()
  transport.stop()
  (@activity, @notice) = (:resting, none)
}

action begin(next: Activity) {
  restart if running

  (@activity, @notice) = (next, none)
  {
    match next {
      :resting => {}
      :listening(score) =>
        await transport.run(score.sample_clicks(), score.start(), score.sample_end())
      :warming_up => await run_warm_up()
    }
  } catch _ {
    @notice = :no_sound
  }

  @activity = :resting
}

fn run_warm_up() {
  await transport.run(warm_up.clicks(), 0, warm_up.end)
  @delay = warm_up.measure_delay(transport.taps) catch error {
    @notice = :warm_up_failed(error)
    return
  }

  @notice = :warmed_up
}

// Taps can't reach a page that's been left, and they mustn't count as missed.
task stop_when_left {
  run while @is_busy

  await Window.wait_for(["blur", "visibilitychange"])
  stop()
  @notice = :interrupted
}
