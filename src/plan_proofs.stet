// Why the best team gives the best plan. A part takes home what its logs gain, less one delivery.
// So no plan takes home more than the team of its buyers is worth, and sharing the load out
// among a team takes home all that it's worth.
import ../share/loads { Bid }
import ../share/plan { LoadLog, Part, Plan }
import ./estimate { expected_for }
import ./offers { Bidder }
import ./plan_rules {
  has_each_log_once, has_estimate_for, is_bid_by, logs_in, taken_home, total_of,
}
import ./teams { Outlet, Team, are_rising, is_best_team, raised_by, worth }

pub spec fn gain_of(bidder: Bidder, log: LoadLog) -> Int {
  if not has_estimate_for(bidder, log) { return 0 }
  posted = bidder.posted else return 0
  expected_for(log.piece, bidder.pattern, posted.prices) - hauling(bidder, log)
}

spec fn hauling(bidder: Bidder, log: LoadLog) -> Int {
  haulage = bidder.buyer.haulage else return 0
  haulage.per_cubic_meter * log.piece.measures.volume() / 1_000
}

pub spec fn delivery_of(bidder: Bidder) -> Int {
  claim result >= 0

  bidder.buyer.haulage?.per_delivery else 0
}

pub spec fn best_gain(team: [Bidder], log: LoadLog) -> Int {
  claim result >= 0 and every bidder in team { gain_of(bidder, log) <= result }
  claim result == 0 or any bidder in team { gain_of(bidder, log) == result }

  if team.is_empty() { 0 } else { max(gain_of(team[0], log), best_gain(team[1..], log)) }
}

pub spec fn team_worth(team: [Bidder], load: [LoadLog]) -> Int {
  load.sum(log => best_gain(team, log)) - team.sum(delivery_of)
}

pub spec fn team_at(members: [Int], usable: [Bidder]) -> [Bidder] {
  if members.is_empty() { return [] }
  first = usable.get(members[0]) else return []
  [first] + team_at(members[1..], usable)
}

pub spec fn are_outlets_of(outlets: [Outlet], usable: [Bidder], load: [LoadLog]) -> Bool {
  outlets.size == usable.size and every i, outlet in outlets {
    outlet.delivery == delivery_of(usable[i])
      and outlet.gains.size == load.size
      and every j, log in load { outlet.gains[j] == gain_of(usable[i], log) }
  }
}

pub proof fn takes_home_its_gains(bid: Bid, bidder: Bidder, logs: [LoadLog]) {
  require is_bid_by(bid, bidder, logs)
  claim taken_home(bid) == logs.sum(log => gain_of(bidder, log)) - delivery_of(bidder)
}

// The search's figure for a team is the team's worth. Each log starts with its gain from `earlier`.
pub proof fn worths_agree(
  members: [Int],
  from: Int,
  outlets: [Outlet],
  usable: [Bidder],
  load: [LoadLog],
  earlier: [Bidder],
) {
  require are_outlets_of(outlets, usable, load), from >= 0, are_rising(members, from, usable.size)
  claim worth(members, outlets, load.map(log => best_gain(earlier, log)))
    == load.sum(log => max(best_gain(earlier, log), best_gain(team_at(members, usable), log)))
      - team_at(members, usable).sum(delivery_of)

  if not members.is_empty() {
    joined = [usable[members[0]]] + earlier
    prove raised_by(outlets[members[0]], load.map(log => best_gain(earlier, log)))
      == load.map(log => best_gain(joined, log))
    worths_agree(members[1..], members[0] + 1, outlets, usable, load, joined)
  }
}

pub spec fn are_parts_by(parts: [Part], team: [Bidder]) -> Bool {
  every part in parts {
    any bidder in team { is_bid_by(part.bid, bidder, part.logs) }
  }
}

// The positions of the parts' buyers, in order.
pub spec fn members_of(parts: [Part], usable: [Bidder]) -> [Int] {
  claim result.size <= parts.size and every member in result { 0 <= member < usable.size }

  if parts.is_empty() { return [] }
  rest = members_of(parts[1..], usable)
  position = usable.find_where(it => is_bid_by(parts[0].bid, it, parts[0].logs)) else return rest
  with_member(rest, position)
}

spec fn with_member(members: [Int], added: Int) -> [Int] {
  claim result.size <= members.size + 1
  claim every member in result { member == added or members.has(member) }

  if members.is_empty() or added < members[0] { return [added] + members }
  if added == members[0] { members } else { [members[0]] + with_member(members[1..], added) }
}

proof fn adds_member(members: [Int], from: Int, added: Int, usable: [Bidder]) {
  require are_rising(members, from, usable.size), 0 <= from <= added < usable.size

  spec grown = with_member(members, added)
  claim are_rising(grown, from, usable.size)
  claim team_at(grown, usable).sum(delivery_of)
    <= team_at(members, usable).sum(delivery_of) + delivery_of(usable[added])
  claim every log: LoadLog {
    best_gain(team_at(grown, usable), log)
      == max(gain_of(usable[added], log), best_gain(team_at(members, usable), log))
  }

  if not members.is_empty() and added > members[0] {
    adds_member(members[1..], members[0] + 1, added, usable)
  }
}

proof fn parts_within_worth(parts: [Part], usable: [Bidder]) {
  require are_parts_by(parts, usable)

  spec members = members_of(parts, usable)
  claim are_rising(members, 0, usable.size)
  claim total_of(parts) <= team_worth(team_at(members, usable), logs_in(parts))

  if not parts.is_empty() {
    parts_within_worth(parts[1..], usable)
    position = usable.find_where(it => is_bid_by(parts[0].bid, it, parts[0].logs)) else never
    rest = members_of(parts[1..], usable)
    adds_member(rest, 0, position, usable)
    takes_home_its_gains(parts[0].bid, usable[position], parts[0].logs)
    (team, smaller) = (team_at(members, usable), team_at(rest, usable))
    sum_le(parts[0].logs, log => gain_of(usable[position], log), log => best_gain(team, log))
    sum_le(logs_in(parts[1..]), log => best_gain(smaller, log), log => best_gain(team, log))
    prove logs_in(parts) == parts[0].logs + logs_in(parts[1..])
  }
}

pub proof fn plan_within_worth(plan: Plan, usable: [Bidder], load: [LoadLog]) {
  require are_parts_by(plan.parts, usable), has_each_log_once(plan, load)

  spec members = members_of(plan.parts, usable)
  claim are_rising(members, 0, usable.size)
  claim total_of(plan.parts) <= team_worth(team_at(members, usable), load)

  parts_within_worth(plan.parts, usable)
  team = team_at(members, usable)
  permutation_sum(
    logs_in(plan.parts) + plan.no_estimate + plan.not_worth_hauling,
    load,
    log => best_gain(team, log),
  )
}

pub proof fn beats_every_plan(
  chosen: Team,
  outlets: [Outlet],
  usable: [Bidder],
  load: [LoadLog],
  most: Int,
) {
  require are_outlets_of(outlets, usable, load)
  require is_best_team(chosen, outlets, 0, most, range_list(0, load.size).map(_ => 0))
  claim chosen.worth == team_worth(team_at(chosen.members, usable), load)
  claim every plan: Plan {
    if has_each_log_once(plan, load)
        and plan.parts.size <= most
        and are_parts_by(plan.parts, usable) {
      total_of(plan.parts) < chosen.worth
        or (total_of(plan.parts) == chosen.worth and plan.parts.size >= chosen.members.size)
    }
  } by {
    plan_within_worth(plan, usable, load)
    worths_agree(members_of(plan.parts, usable), 0, outlets, usable, load, [])
    prove teams.is_as_good(
      chosen,
      members_of(plan.parts, usable),
      outlets,
      range_list(0, load.size).map(_ => 0),
    )
  }

  prove range_list(0, load.size).map(_ => 0) == load.map(log => best_gain([], log))

  worths_agree(chosen.members, 0, outlets, usable, load, [])
}
