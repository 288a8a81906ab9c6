import ../../share/loads { Estimate }

fn offer(buyer: Str, listed: Int, probable: Int, haulage: Int? = none) -> Offer {
  estimate = Estimate { listed, probable }
  Offer {
    buyer_id: buyer,
    buyer,
    prices_day: none,
    outlook: :estimate(estimate),
    by_grade: [],
    haulage,
  }
}

test "one buyer alone shows nothing" { expect finding(ranked([offer("x", 9, 5)])) is none }

test "a list that misleads needn't bring the worst payment" {
  found = finding(ranked([offer("x", 3, 3), offer("y", 9, 5), offer("z", 7, 7)]))
  expect found is some(:list_misleads(tempting, best, false))
    and tempting.offer.buyer == "y"
    and best.offer.buyer == "z"
}

test "nobody is accused on a tie" {
  other = each(offer("x", 9, 5), offer("x", 7, 7))
  expect finding(ranked([other, offer("y", 9, 7)])) is some(:list_holds(best))
    and best.offer.buyer == "y"
}

test "cards go by take-home, then by payment, and then by list" {
  offers = [offer("w", 5, 5), offer("x", 9, 9, 10), offer("y", 6, 5, 0), offer("z", 7, 7, 2)]
  expect by_take_home(ranked(offers)).map(it => it.offer.buyer) == ["z", "y", "w", "x"]
}

test "haulage upsets nothing while one of those who pay the most also leaves the most" {
  offers = [offer("x", 9, 7, 3), offer("y", 7, 7, 1), offer("z", 6, 6)]
  expect upset_by_haulage(ranked(offers)) is none
}

test "an upset is measured from the best of those who pay the most" {
  offers = [offer("x", 9, 7, 5), offer("y", 7, 7, 3), offer("z", 6, 6)]
  expect upset_by_haulage(ranked(offers)) is some(upset)
    and (upset.nearer.offer.buyer, upset.payer.offer.buyer, upset.amount) == ("z", "y", 2)
}
