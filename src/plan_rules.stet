// What a plan has to be, as NOTES.md has it. Claims compare with this. It goes by what each buyer's
// card would show, and calls nothing in plans.stet.
import ../share/loads { Bid, Estimate, Piece }
import ../share/plan { Choices, LoadLog, Part, Plan }
import ./estimate { can_estimate }
import ./offers { Bidder, is_offer_by, saved_bidder }
import ./state { State }

pub spec fn may_be_used(bidder: Bidder, db: State, choices: Choices) -> Bool {
  saved_bidder(db, bidder.id) == bidder
    and bidder.buyer.is_buying
    and not choices.left_out.has(bidder.id)
}

// Any plan that the grower could follow, however poor.
pub spec fn is_within(plan: Plan, db: State, load: [LoadLog], choices: Choices) -> Bool {
  has_each_log_once(plan, load)
    and plan.parts.size <= choices.most_buyers
    and every part in plan.parts {
      any bidder: Bidder {
        may_be_used(bidder, db, choices) and is_bid_by(part.bid, bidder, part.logs)
      }
    }
}

pub spec fn has_each_log_once(plan: Plan, load: [LoadLog]) -> Bool {
  is_permutation(logs_in(plan.parts) + plan.no_estimate + plan.not_worth_hauling, load)
}

pub spec fn logs_in(parts: [Part]) -> [LoadLog] { parts.flat_map(part => part.logs) }

// The bid is what the buyer's card would show for just these logs.
pub spec fn is_bid_by(bid: Bid, bidder: Bidder, logs: [LoadLog]) -> Bool {
  is_offer_by(bid.offer, bidder, logs.map(log => log.piece))
    and bid.offer.outlook == :estimate(Estimate { listed: bid.listed, probable: bid.probable })
}

pub spec fn has_estimate_for(bidder: Bidder, log: LoadLog) -> Bool {
  bidder.posted is some(posted) and can_estimate([log.piece], bidder.pattern, posted.prices)
}

pub spec fn taken_home(bid: Bid) -> Int { bid.probable - (bid.offer.haulage else 0) }

pub spec fn total_of(parts: [Part]) -> Int { parts.sum(part => taken_home(part.bid)) }

// The other plan takes home less, or the same with no fewer buyers.
pub spec fn is_no_worse(plan: Plan, other: Plan) -> Bool {
  total_of(other.parts) < total_of(plan.parts)
    or (total_of(other.parts) == total_of(plan.parts) and other.parts.size >= plan.parts.size)
}

pub spec fn has_no_buyer_twice(parts: [Part]) -> Bool {
  every i, part in parts {
    every j in 0..i { parts[j].bid.offer.buyer_id != part.bid.offer.buyer_id }
  }
}

pub spec fn is_no_better_alone(bidder: Bidder, plan: Plan, load: [LoadLog]) -> Bool {
  every bid: Bid {
    if is_bid_by(bid, bidder, load) {
      plan.best_alone is some(alone) and taken_home(bid) <= taken_home(alone)
    }
  }
}

// The page shows what these two give.
pub proof fn totals_agree(plan: Plan, bid: Bid) {
  claim plan.total() == total_of(plan.parts) and bid.take_home() == taken_home(bid)
}
