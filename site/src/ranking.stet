// Puts the buyers who have an estimate in order, and says what the comparison shows.
import ../../share/loads { Offer }

pub data Bid { offer: Offer, listed: Int, probable: Int }

// The best probable payment comes first.
pub fn ranked(offers: [Offer]) -> List<Bid> {
  bids = offers.filter_map(offer => {
    :estimate(estimate) = offer.outlook else return none
    some(Bid { offer, listed: estimate.listed, probable: estimate.probable })
  })

  bids.sorted_by(bid => (-bid.probable, -bid.listed))
}

// `tempting` is the buyer with the best price list, and `best` the one with the best payment.
pub type Finding = list_holds(best: Bid) | list_misleads(tempting: Bid, best: Bid, pays_least: Bool)

// There's nothing to find with fewer than two bids, which have to be `ranked`.
pub fn finding(bids: [Bid]) -> Finding? {
  [best, .., worst] = bids else return none
  tempting = try bids.max_by(bid => (bid.listed, bid.probable))
  if tempting.probable == best.probable { return :list_holds(best) }
  :list_misleads(tempting, best, tempting.probable == worst.probable)
}
