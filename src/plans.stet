// Plans the best split of one load.
import server/backend { User }
import ../share/loads { Piece }
import ../share/plan { BuyerLimit, Choices, LoadLog, Part, Plan }
import ./estimate { outlook }
import ./learning
import ./offers { Bidder, saved_bidder }
import ./plan_proofs {
  are_outlets_of, are_parts_by, best_gain, delivery_of, gain_of, team_at, team_worth,
}
import ./plan_rules {
  has_each_log_once, has_estimate_for, has_no_buyer_twice, is_bid_by, is_no_better_alone,
  is_no_worse, is_within, logs_in, may_be_used, total_of,
}
import ./sight
import ./state { State }
import ./teams { Outlet, best_team }

// As in a comparison, the load needn't be the user's. Its numbers are only sent back as labels.
export query best(user: User, db: State, load: List<LoadLog>, choices: Choices) -> Plan {
  claim succeeds == sight.is_member(user)
  claim if succeeds {
    is_within(result, db, load, choices) and has_no_buyer_twice(result.parts)
  }

  claim if succeeds {
    every other: Plan {
      if is_within(other, db, load, choices) { is_no_worse(result, other) }
    }
  }

  // The reason that's given for a log to stay at home is true.
  claim if succeeds {
    every log in result.no_estimate + result.not_worth_hauling {
      result.not_worth_hauling.has(log) == any bidder: Bidder {
        may_be_used(bidder, db, choices) and has_estimate_for(bidder, log)
      }
    }
  }

  claim if succeeds {
    every log in result.no_estimate { not result.not_worth_hauling.has(log) }
  }

  // The plan is compared with a real offer for the whole load, and with the best one.
  claim if succeeds and result.best_alone is some(alone) {
    any bidder: Bidder {
      may_be_used(bidder, db, choices) and is_bid_by(alone, bidder, load)
    }
  }

  claim if succeeds {
    every bidder: Bidder {
      if may_be_used(bidder, db, choices) { is_no_better_alone(bidder, result, load) }
    }
  }

  // No log is sent where it would fetch no more than it costs to haul.
  claim if succeeds {
    every part in result.parts {
      saved_bidder(db, part.bid.offer.buyer_id) is some(bidder)
        and every log in part.logs { gain_of(bidder, log) > 0 }
    }
  }

  // No log is sent to a buyer who has never bought its grade.
  claim if succeeds {
    every part in result.parts {
      every log in part.logs {
        learning.has_ever_bought(db, part.bid.offer.buyer_id, log.piece.grade)
      }
    }
  }

  usable = offers.bidders(db, user).filter(bidder => not choices.left_out.has(bidder.id))
  prove every bidder: Bidder { usable.has(bidder) == may_be_used(bidder, db, choices) }
  prove every bidder in usable {
    every log: LoadLog {
      gain_of(bidder, log) <= 0 or learning.has_ever_bought(db, bidder.id, log.piece.grade)
    }
  }

  best_plan(usable, load, choices.most_buyers)
}

fn best_plan(usable: [Bidder], load: [LoadLog], most_buyers: BuyerLimit) -> Plan {
  claim has_each_log_once(result, load)
  claim result.parts.size <= most_buyers and are_parts_by(result.parts, usable)
  claim if have_own_ids(usable) { has_no_buyer_twice(result.parts) }
  claim every other: Plan {
    if has_each_log_once(other, load)
        and other.parts.size <= most_buyers
        and are_parts_by(other.parts, usable) {
      is_no_worse(result, other)
    }
  }

  claim if result.best_alone is some(alone) {
    any bidder in usable { is_bid_by(alone, bidder, load) }
  }

  claim every bidder in usable { is_no_better_alone(bidder, result, load) }
  claim do_all_gain(result.parts, usable)
  claim every log in result.no_estimate {
    not any bidder in usable { has_estimate_for(bidder, log) }
  }

  claim every log in result.not_worth_hauling {
    any bidder in usable { has_estimate_for(bidder, log) }
  }

  outlets = usable.map(bidder => {
    Outlet { delivery: delivery(bidder), gains: load.map(log => gain(bidder, log)) }
  })

  prove are_outlets_of(outlets, usable, load)
  chosen = best_team(outlets, load.size, most_buyers)
  team = chosen.members.map(position => usable[position])
  proof plan_proofs.beats_every_plan(chosen, outlets, usable, load, most_buyers)
  prove team == team_at(chosen.members, usable)
  (parts, at_home) = share_out(team, load)
  whole_bids = usable.filter_map(bidder => bidder.offer(pieces(load)).bid())
  Plan {
    parts,
    no_estimate: at_home.filter(log => not has_estimate(usable, log)),
    not_worth_hauling: at_home.filter(log => has_estimate(usable, log)),

    // This breaks a tie as the cards do.
    best_alone: whole_bids.max_by(bid => (bid.take_home(), bid.probable, bid.listed)),
  }
}

// Gives each log to the first of the team whom it gains most from, and also returns those that
// gain nothing.
fn share_out(team: [Bidder], load: [LoadLog]) -> (List<Part>, List<LoadLog>) {
  claim is_permutation(logs_in(result.0) + result.1, load)
  claim result.0.size <= team.size and are_parts_by(result.0, team)
  claim do_all_gain(result.0, team)
  claim total_of(result.0) >= team_worth(team, load)
  claim if have_own_ids(team) { has_no_buyer_twice(result.0) }

  var parts = List<Part>(), rest: List<LoadLog> = load
  for done, bidder in team {
    invariant is_permutation(logs_in(parts) + rest, load)
    invariant parts.size <= done and are_parts_by(parts, team[..done])
    invariant total_of(parts)
        + team[..done].sum(delivery_of)
        + rest.sum(log => best_gain(team, log))
      >= load.sum(log => best_gain(team, log))
    invariant every log in rest {
      every earlier in team[..done] { not gains_most(earlier, team, log) }
    }

    invariant do_all_gain(parts, team)
    invariant if have_own_ids(team) { has_no_buyer_twice(parts) }

    logs = rest.filter(log => is_best_for(bidder, team, log))
    rest = rest.filter(log => not is_best_for(bidder, team, log))
    if logs.is_empty() { continue }
    bid = bidder.offer(pieces(logs)).bid() else never
    proof plan_proofs.takes_home_its_gains(bid, bidder, logs)
    parts.push(Part { bid, logs })
  }

  (parts, rest)
}

fn is_best_for(bidder: Bidder, team: [Bidder], log: LoadLog) -> Bool {
  claim result == gains_most(bidder, team, log)

  gained = gain(bidder, log)
  gained > 0 and team.all(other => gain(other, log) <= gained)
}

// What a log adds to a part's take-home. Each log is valued and hauled by itself, so that doesn't
// depend on the others. With no estimate it gains nothing, and so is never sent there.
fn gain(bidder: Bidder, log: LoadLog) -> Int {
  claim result == gain_of(bidder, log)

  probable = probable_for(bidder, log) else return 0
  probable - (bidder.buyer.haulage?.for_log(log.piece.measures.volume()) else 0)
}

fn delivery(bidder: Bidder) -> Int { bidder.buyer.haulage?.per_delivery else 0 }

fn has_estimate(usable: [Bidder], log: LoadLog) -> Bool {
  usable.any(bidder => probable_for(bidder, log) is not none)
}

fn probable_for(bidder: Bidder, log: LoadLog) -> Int? {
  claim (result is not none) == has_estimate_for(bidder, log)

  :estimate(found) = outlook([log.piece], bidder.pattern, bidder.posted?.prices) else return none
  found.probable
}

fn pieces(logs: [LoadLog]) -> List<Piece> { logs.map(log => log.piece) }

// ## What the proofs use

spec fn gains_most(bidder: Bidder, team: [Bidder], log: LoadLog) -> Bool {
  gain_of(bidder, log) > 0 and gain_of(bidder, log) >= best_gain(team, log)
}

spec fn do_all_gain(parts: [Part], team: [Bidder]) -> Bool {
  every part in parts {
    any bidder in team {
      bidder.id == part.bid.offer.buyer_id and every log in part.logs { gain_of(bidder, log) > 0 }
    }
  }
}

spec fn have_own_ids(bidders: [Bidder]) -> Bool {
  every one in bidders {
    every other in bidders { one.id != other.id or one == other }
  }
}
