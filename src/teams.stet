// Finds which few buyers do best together, when each log goes to whichever of them it gains most
// from. It tries every team, since the best pair needn't include the best single buyer.

// A buyer, with what each log of the load would bring before the delivery is paid for.
pub data Outlet { delivery: Int, gains: List<Int> }

// `members` are positions in the list of outlets.
pub data Team { members: List<Int>, worth: Int }

// Of teams that are worth the same it returns the smallest, and of those the first.
pub fn best_team(outlets: [Outlet], log_count: Size, most_members: Size) -> Team {
  claim is_best_team(result, outlets, 0, most_members, range_list(0, log_count).map(_ => 0))

  best_from(outlets, 0, most_members, List.filled(log_count, 0))
}

// `so_far` is what each log gains without these members.
fn best_from(outlets: [Outlet], from: Size, room: Size, so_far: [Int]) -> Team {
  claim terminates
  claim is_best_team(result, outlets, from, room, so_far)

  var best = Team { members: [], worth: so_far.sum() }
  if room == 0 { return best }
  for first in from..outlets.size {
    invariant is_team(best.members, outlets, from, room)
      and best.worth == worth(best.members, outlets, so_far)
    invariant every other: [Int] {
      if is_team(other, outlets, from, room) and (other.is_empty() or other[0] < first) {
        is_as_good(best, other, outlets, so_far)
      }
    }

    outlet = outlets[first]
    raised = List.filled_by(so_far.size, log => max(so_far[log], outlet.gains[log]))

    // allow(deep-input): each call has room for one member fewer, and a plan has at most three.
    rest = best_from(outlets, first + 1, room - 1, raised)
    team = Team { members: [first] + rest.members, worth: rest.worth - outlet.delivery }
    if team.beats(best) { best = team }
  }

  best
}

fn Team.beats(self, other: Team) -> Bool {
  @worth > other.worth or (@worth == other.worth and @members.size < other.members.size)
}

// ## What the claims compare with

pub spec fn is_best_team(
  found: Team,
  outlets: [Outlet],
  from: Int,
  room: Int,
  so_far: [Int],
) -> Bool {
  is_team(found.members, outlets, from, room)
    and found.worth == worth(found.members, outlets, so_far)
    and every other: [Int] {
      if is_team(other, outlets, from, room) { is_as_good(found, other, outlets, so_far) }
    }
}

pub spec fn is_team(members: [Int], outlets: [Outlet], from: Int, room: Int) -> Bool {
  members.size <= room and are_rising(members, from, outlets.size)
}

pub spec fn are_rising(members: [Int], from: Int, end: Int) -> Bool {
  members.is_empty() or (from <= members[0] < end and are_rising(members[1..], members[0] + 1, end))
}

pub spec fn is_as_good(found: Team, other: [Int], outlets: [Outlet], so_far: [Int]) -> Bool {
  rival = worth(other, outlets, so_far)
  rival < found.worth or (rival == found.worth and other.size >= found.members.size)
}

pub spec fn worth(members: [Int], outlets: [Outlet], so_far: [Int]) -> Int {
  if members.is_empty() { return so_far.sum() }
  outlet = outlets.get(members[0]) else return 0
  worth(members[1..], outlets, raised_by(outlet, so_far)) - outlet.delivery
}

pub spec fn raised_by(outlet: Outlet, so_far: [Int]) -> [Int] {
  range_list(0, so_far.size).map(log => max(so_far[log], outlet.gains.get(log) else 0))
}
