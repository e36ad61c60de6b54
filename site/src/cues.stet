// What the drum's face and the line under it say at each moment.
import ./dances { Dance }
import ./meter { write_groups }
import ./practice { Notice }
import ./score { Score }
import ./transport
import ./warm_up
import ./wording

pub data Face { title: Text, caption: Text, position: Int? = none, is_dimmed: Bool = false }

pub fn face_of(dance: Dance) -> Face {
  groups = write_groups(dance.pattern.meter.groups)
  now = transport.now else return Face { title: groups, caption: "one tap to each beat" }
  match practice.activity {
    :resting => Face { title: groups, caption: "" }
    :listening(heard) => Face {
      title: groups,
      caption: "listen",
      position: position_at(heard.score(), now),
    }
    :playing(playing, _) => face_in_round(playing.score(), now)
    :replaying(judged) => Face {
      title: "Replay",
      caption: "you and the band",
      position: position_at(judged.played.score, now),
    }
    :warming_up => {
      heard = (now.floor_div(warm_up.spacing) + 1).clamp(0, warm_up.click_count)
      Face {
        title: "{heard} of {warm_up.click_count}",
        caption: "tap with each click",
        is_dimmed: true,
      }
    }
  }
}

// Nothing on the drum moves during a silence, or the eye would keep time in place of the clicks.
fn face_in_round(score: Score, now: Int) -> Face {
  bar = score.bar_at(now)
  if score.is_silent(bar) {
    return Face {
      title: "Hold it",
      caption: "{wording.bars(score.silence)} on your own",
      is_dimmed: true,
    }
  }

  position = position_at(score, now)
  if bar < -1 {
    return Face { title: "Listen", caption: "two bars of count-in", position }
  }

  if bar == -1 {
    return Face { title: "Get set", caption: "come in on the next bar", position }
  }

  caption = if score.is_silent(bar + 1) {
    "the clicks stop after this bar"
  } else {
    "with the clicks"
  }

  Face { title: "Tap", caption, position }
}

fn position_at(score: Score, now: Int) -> Int? {
  if score.start() <= now < score.end() {
    now.floor_mod(score.bar_length()) / score.eighth
  } else {
    none
  }
}

pub fn prompt() -> Text {
  if practice.notice is some(notice) { return notice_text(notice) }
  match practice.activity {
    :listening(_) => "First with every eighth ticked out, then just the beats."
    :warming_up => "Go by your ears, and tap with each click."
    :playing(_, _) => "Tap once on each beat, with the clicks and without them."
    :replaying(judged) if judged.dance.is_two_handed =>
      "The two drums are your low and high strokes. The clicks go on through the silences."
    :replaying(_) => "The low drum is you. The clicks go on through the silences."
    :resting => resting_prompt()
  }
}

fn resting_prompt() -> Text {
  if practice.delay is none {
    return "First tap to twelve even clicks, so that any lag isn't held against you."
  }

  outcome = practice.outcome else return "Start a round when you're ready."
  wording.headline(outcome.dance.pattern.meter, outcome.verdict)
}

fn notice_text(notice: Notice) -> Str {
  match notice {
    :no_sound => "This browser wouldn't play sound, and the drill needs it."
    :interrupted => "Stopped, since you left the page. Nothing was counted."
    :warm_up_failed(:too_few_taps) =>
      "That was too few taps to measure. Warm up again, and tap with every click."
    :warm_up_failed(:unsteady) =>
      "Those taps were too scattered to measure. Warm up again, and relax into the click."
    :warmed_up => "You're warmed up. Your steady delay will be taken off every tap."
  }
}
