// Plans the best split of one load.
import server/backend { User }
import ../share/loads { Piece }
import ../share/plan { BuyerLimit, Choices, LoadLog, Part, Plan }
import ./estimate { outlook }
import ./offers { Bidder }
import ./state { State }
import ./teams { Outlet, best_team }

// As in a comparison, the load needn't be the user's. Its numbers are only sent back as labels.
export query best(user: User, db: State, load: List<LoadLog>, choices: Choices) -> Plan {
  usable = offers.bidders(db, user).filter(bidder => not choices.left_out.has(bidder.id))
  best_plan(usable, load, choices.most_buyers)
}

fn best_plan(usable: [Bidder], load: [LoadLog], most_buyers: BuyerLimit) -> Plan {
  outlets = usable.map(bidder => {
    Outlet { delivery: delivery(bidder), gains: load.map(log => gain(bidder, log)) }
  })

  team = best_team(outlets, load.size, most_buyers).members.map(position => usable[position])
  (parts, at_home) = share_out(team, load)
  whole_bids = usable.filter_map(bidder => bidder.offer(pieces(load)).bid())
  Plan {
    parts,
    no_estimate: at_home.filter(log => not has_estimate(usable, log)),
    not_worth_hauling: at_home.filter(log => has_estimate(usable, log)),

    // This breaks a tie as the cards do.
    best_alone: whole_bids.max_by(bid => (bid.take_home(), bid.probable, bid.listed)),
  }
}

// Gives each log to the first of the team whom it gains most from, and also returns those that
// gain nothing.
fn share_out(team: [Bidder], load: [LoadLog]) -> (List<Part>, List<LoadLog>) {
  var parts = List<Part>(), rest: List<LoadLog> = load
  for bidder in team {
    logs = rest.filter(log => is_best_for(bidder, team, log))
    rest = rest.filter(log => not is_best_for(bidder, team, log))
    if logs.is_empty() { continue }
    bid = bidder.offer(pieces(logs)).bid() else panic("a log only gains if it has an estimate")
    parts.push(Part { bid, logs })
  }

  (parts, rest)
}

fn is_best_for(bidder: Bidder, team: [Bidder], log: LoadLog) -> Bool {
  gained = gain(bidder, log)
  gained > 0 and team.all(other => gain(other, log) <= gained)
}

// What a log adds to a part's take-home. Each log is valued and hauled by itself, so that doesn't
// depend on the others. With no estimate it gains nothing, and so is never sent there.
fn gain(bidder: Bidder, log: LoadLog) -> Int {
  probable = probable_for(bidder, log) else return 0
  probable - (bidder.buyer.haulage?.for_log(log.piece.measures.volume()) else 0)
}

fn delivery(bidder: Bidder) -> Int { bidder.buyer.haulage?.per_delivery else 0 }

fn has_estimate(usable: [Bidder], log: LoadLog) -> Bool {
  usable.any(bidder => probable_for(bidder, log) is not none)
}

fn probable_for(bidder: Bidder, log: LoadLog) -> Int? {
  :estimate(found) = outlook([log.piece], bidder.pattern, bidder.posted?.prices) else return none
  found.probable
}

fn pieces(logs: [LoadLog]) -> List<Piece> { logs.map(log => log.piece) }
