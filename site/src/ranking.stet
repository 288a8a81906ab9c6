// Puts the buyers who have an estimate in order, and says what the comparison shows.
import ../../share/loads { Bid, Estimate, Offer }

// The best probable payment comes first.
pub fn ranked(offers: [Offer]) -> List<Bid> {
  claim is_ranked(result)
  claim result.size == offers.count(offer => offer.outlook is :estimate(_))
  claim every offer in offers {
    offer.outlook is not :estimate(_) or any bid in result { bid.offer == offer }
  }

  claim every bid in result {
    offers.has(bid.offer)
      and bid.offer.outlook == :estimate(Estimate { listed: bid.listed, probable: bid.probable })
  }

  offers.filter_map(offer => offer.bid()).sorted_by(bid => (-bid.probable, -bid.listed))
}

// The order of the cards. Bids that take home the same stay in the order that they came in.
pub fn by_take_home(bids: [Bid]) -> List<Bid> {
  claim is_permutation(result, bids)
  claim every i in 1..result.size { result[i - 1].take_home() >= result[i].take_home() }

  bids.sorted_by(bid => -bid.take_home())
}

// `tempting` is the buyer with the best price list, and `best` the one with the best payment.
pub type Finding = list_holds(best: Bid) | list_misleads(tempting: Bid, best: Bid, pays_least: Bool)

// There's nothing to find with fewer than two bids, which have to be `ranked`.
pub fn finding(bids: [Bid]) -> Finding? {
  claim (result is none) == (bids.size < 2)
  claim if is_ranked(bids) and result is some(found) { is_true_of(found, bids) }

  [best, .., worst] = bids else return none
  tempting = try bids.max_by(bid => (bid.listed, bid.probable))
  if tempting.probable == best.probable { return :list_holds(best) }
  :list_misleads(tempting, best, tempting.probable == worst.probable)
}

// `nearer` has the best take-home, which is `amount` more than that of `payer`, who pays the most.
pub data Upset { nearer: Bid, payer: Bid, amount: Int }

// There's none if any buyer with the best payment also has the best take-home.
pub fn upset_by_haulage(bids: [Bid]) -> Upset? {
  claim (result is none)
    == (bids.is_empty() or any bid in bids { pays_most(bid, bids) and leaves_most(bid, bids) })
  claim if result is some(upset) {
    leaves_most(upset.nearer, bids)
      and pays_most(upset.payer, bids)
      and (every bid in bids {
        not pays_most(bid, bids) or bid.take_home() <= upset.payer.take_home()
      })
      and upset.amount == upset.nearer.take_home() - upset.payer.take_home() > 0
  }

  nearer = try bids.max_by(bid => bid.take_home())
  payer = try bids.max_by(bid => (bid.probable, bid.take_home()))
  amount = nearer.take_home() - payer.take_home()
  if amount == 0 { none } else { Upset { nearer, payer, amount } }
}

// ## What the claims compare with

spec fn is_ranked(bids: [Bid]) -> Bool {
  every i, bid in bids {
    every j in i..bids.size { bids[j].probable <= bid.probable }
  }
}

// The headline names buyers in front of their sellers, so every word of it has to be so.
spec fn is_true_of(found: Finding, bids: [Bid]) -> Bool {
  match found {
    :list_holds(best) => pays_most(best, bids)
      and any bid in bids { lists_most(bid, bids) and pays_most(bid, bids) }
    :list_misleads(tempting, best, pays_least) => pays_most(best, bids)
      and lists_most(tempting, bids)
      and (every bid in bids { bid.listed < tempting.listed or bid.probable < best.probable })
      and pays_least == every bid in bids { bid.probable >= tempting.probable }
  }
}

spec fn pays_most(bid: Bid, bids: [Bid]) -> Bool {
  bids.has(bid) and every other in bids { other.probable <= bid.probable }
}

spec fn leaves_most(bid: Bid, bids: [Bid]) -> Bool {
  bids.has(bid) and every other in bids { other.take_home() <= bid.take_home() }
}

spec fn lists_most(bid: Bid, bids: [Bid]) -> Bool {
  bids.has(bid) and every other in bids { other.listed <= bid.listed }
}
