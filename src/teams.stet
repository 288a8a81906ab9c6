// Finds which few buyers do best together, when each log goes to whichever of them it gains most
// from. It tries every team, since the best pair needn't include the best single buyer.

// A buyer, with what each log of the load would bring before the delivery is paid for.
pub data Outlet { delivery: Int, gains: List<Int> }

// `members` are positions in the list of outlets.
pub data Team { members: List<Int>, worth: Int }

// Of teams that are worth the same it returns the smallest, and of those the first.
pub fn best_team(outlets: [Outlet], log_count: Size, most_members: Size) -> Team {
  best_from(outlets, 0, most_members, List.filled(log_count, 0))
}

// `so_far` is what each log gains without these members.
fn best_from(outlets: [Outlet], from: Size, room: Size, so_far: [Int]) -> Team {
  claim terminates

  var best = Team { members: [], worth: so_far.sum() }
  if room == 0 { return best }
  for first in from..outlets.size {
    outlet = outlets[first]
    raised = List.filled_by(so_far.size, log => max(so_far[log], outlet.gains[log]))

    // allow(deep-input): each call has room for one member fewer, and a plan has at most three.
    rest = best_from(outlets, first + 1, room - 1, raised)
    team = Team { members: [first] + rest.members, worth: rest.worth - outlet.delivery }
    if team.beats(best) { best = team }
  }

  best
}

fn Team.beats(self, other: Team) -> Bool {
  @worth > other.worth or (@worth == other.worth and @members.size < other.members.size)
}
