// Puts the buyers who have an estimate in order, and says what the comparison shows.
import ../../share/loads { Estimate, Offer }

pub data Bid { offer: Offer, listed: Int, probable: Int }

// The best probable payment comes first.
pub fn ranked(offers: [Offer]) -> List<Bid> {
  claim is_ranked(result)
  claim result.size == offers.count(offer => offer.outlook is :estimate(_))
  claim every offer in offers {
    offer.outlook is not :estimate(_) or any bid in result { bid.offer == offer }
  }

  claim every bid in result {
    offers.has(bid.offer)
      and bid.offer.outlook == :estimate(Estimate { listed: bid.listed, probable: bid.probable })
  }

  bids = offers.filter_map(offer => {
    :estimate(estimate) = offer.outlook else return none
    some(Bid { offer, listed: estimate.listed, probable: estimate.probable })
  })

  bids.sorted_by(bid => (-bid.probable, -bid.listed))
}

// `tempting` is the buyer with the best price list, and `best` the one with the best payment.
pub type Finding = list_holds(best: Bid) | list_misleads(tempting: Bid, best: Bid, pays_least: Bool)

// There's nothing to find with fewer than two bids, which have to be `ranked`.
pub fn finding(bids: [Bid]) -> Finding? {
  claim (result is none) == (bids.size < 2)
  claim if is_ranked(bids) and result is some(found) { is_true_of(found, bids) }

  [best, .., worst] = bids else return none
  tempting = try bids.max_by(bid => (bid.listed, bid.probable))
  if tempting.probable == best.probable { return :list_holds(best) }
  :list_misleads(tempting, best, tempting.probable == worst.probable)
}

// ## What the claims compare with

spec fn is_ranked(bids: [Bid]) -> Bool {
  every i, bid in bids {
    every j in i..bids.size { bids[j].probable <= bid.probable }
  }
}

// The headline names buyers in front of their sellers, so every word of it has to be so.
spec fn is_true_of(found: Finding, bids: [Bid]) -> Bool {
  match found {
    :list_holds(best) => pays_most(best, bids)
      and any bid in bids { lists_most(bid, bids) and pays_most(bid, bids) }
    :list_misleads(tempting, best, pays_least) => pays_most(best, bids)
      and lists_most(tempting, bids)
      and (every bid in bids { bid.listed < tempting.listed or bid.probable < best.probable })
      and pays_least == every bid in bids { bid.probable >= tempting.probable }
  }
}

spec fn pays_most(bid: Bid, bids: [Bid]) -> Bool {
  bids.has(bid) and every other in bids { other.probable <= bid.probable }
}

spec fn lists_most(bid: Bid, bids: [Bid]) -> Bool {
  bids.has(bid) and every other in bids { other.listed <= bid.listed }
}
