// How a dance is written in the saved set list. That has the mark as two flags, and a dance's plan
// and flags among its other fields. Older pages read it too, so its names and their order stay.
part of dances

data SavedStanding { plan: Plan, is_ready: Bool, is_ready_with_both_hands: Bool }

pub SavedStanding is Json

data SavedDance {
  id: Int,
  pattern: Pattern,
  plan: Plan = Plan {},
  rounds: List<Round> = [],
  is_ready: Bool = false,
  is_ready_with_both_hands: Bool = false,
  is_two_handed: Bool = false,
  before_latest_round: SavedStanding? = none,
}

pub SavedDance is Json

pub Dance is StandIn {
  fn stand_in(self) -> SavedDance { to_saved(self) }
  fn from_stand_in(take saved: SavedDance) -> Dance? { from_saved(saved) }
}

fn to_saved(dance: Dance) -> SavedDance {
  SavedStanding { plan, is_ready, is_ready_with_both_hands } = saved_standing(dance.standing)
  SavedDance {
    id: dance.id,
    pattern: dance.pattern,
    plan,
    rounds: dance.rounds,
    is_ready,
    is_ready_with_both_hands,
    is_two_handed: dance.is_two_handed,
    before_latest_round: dance.before_latest_round.map(saved_standing),
  }
}

fn saved_standing(standing: Standing) -> SavedStanding {
  SavedStanding {
    plan: standing.plan,
    is_ready: standing.mark != :unmarked,
    is_ready_with_both_hands: standing.mark == :ready_with_both_hands,
  }
}

fn from_saved(take saved: SavedDance) -> Dance {
  Dance {
    id: saved.id,
    pattern: saved.pattern,
    standing: Standing {
      plan: saved.plan,
      mark: mark_of(saved.is_ready, saved.is_ready_with_both_hands),
    },
    rounds: saved.rounds,
    is_two_handed: saved.is_two_handed,
    before_latest_round: saved.before_latest_round.map(before => Standing {
      plan: before.plan,
      mark: mark_of(before.is_ready, before.is_ready_with_both_hands),
    }),
  }
}

// The page never saves "both hands" without Ready, and takes that for no mark.
table mark_of(is_ready: Bool, is_ready_with_both_hands: Bool) -> Mark {
  false | _     => :unmarked
  true  | false => :ready
  true  | true  => :ready_with_both_hands
}

// A dance that's saved opens as it was.
pub proof fn a_saved_dance_opens_as_it_was(dance: Dance) {
  claim from_saved(to_saved(dance)) == dance
}
