import ../../share/loads { Estimate }

fn offer(buyer: Str, listed: Int, probable: Int) -> Offer {
  estimate = Estimate { listed, probable }
  Offer { buyer_id: buyer, buyer, prices_day: none, outlook: :estimate(estimate), by_grade: [] }
}

test "one buyer alone shows nothing" { expect finding(ranked([offer("x", 9, 5)])) is none }

test "a list that misleads needn't bring the worst payment" {
  found = finding(ranked([offer("x", 3, 3), offer("y", 9, 5), offer("z", 7, 7)]))
  expect found is some(:list_misleads(tempting, best, false))
    and tempting.offer.buyer == "y"
    and best.offer.buyer == "z"
}

test "nobody is accused on a tie" {
  other = each(offer("x", 9, 5), offer("x", 7, 7))
  expect finding(ranked([other, offer("y", 9, 7)])) is some(:list_holds(best))
    and best.offer.buyer == "y"
}
