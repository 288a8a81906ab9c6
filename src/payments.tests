import server/scenarios { wait }
import ../share/grades { Grade }
import ../share/prices { Amount }
import ./corrections
import ./helpers/accounts { joined, member }
import ./helpers/village { Village, add_buyer, large_log, medium_log, seen_sale, usual_prices }
import ./main { play }
import ./selling { Terms }

with scenarios

const no_totals = Totals { sale_count: 0, paid: 0, due: 0 }

test "a grower or a grader is sent only their own sales, and the manager nobody else's payment" {
  play(() => {
    village = Village()
    (budi, dewi) = (member("budi"), member("dewi", :manager))
    sris = village.sell([(:a, :b)], paid: 290_000)
    budis = Village { ..village, grower: budi }.sell([(:c, :c)], paid: 170_000)
    dewis = Village { ..village, grower: dewi }.sell([(:d, :d)], paid: 60_000)
    asking = Server.payments.by_buyer(village.buyer_id)

    record = village.grower.send(asking)
    expect record.latest.map(it => it.id) == [sris]
    expect record.totals == Totals { sale_count: 1, paid: 290_000, due: 300_000 }
    expect village.grader.send(asking) == PaymentRecord { latest: [], totals: no_totals }

    managers = dewi.send(asking)
    expect managers.latest.map(it => it.id) == [dewis, budis, sris]
    expect managers.latest.map(it => it.paid) == [some(60_000), none, none]
    expect managers.totals == Totals { sale_count: 1, paid: 60_000, due: 100_000 }

    expect joined("wagiman").send(asking) fails e and e.kind is :forbidden
    expect budi.send(Server.payments.by_buyer("nobody")) fails e and e.kind is :not_found
  })
}

type Day = Int where 1 <= it <= 3
type Oddity = plain | unpriced | canceled | to_another_buyer | by_the_manager

data Deal { day: Day, theirs: Grade, paid: Amount?, oddity: Oddity }

// The six plain sales are there so that the list is always full, and has ties on each day.
test "any mix of sales is listed and summed as a slow model does it" (drawn: [Deal; 6]) {
  set_time_limit(5m)
  play(() => {
    village = Village()
    (dewi, other_id) = (member("dewi", :manager), add_buyer(village.grader, "Raja", usual_prices))
    deals = drawn.flat_map(deal => [deal, Deal { ..deal, theirs: :b, oddity: :plain }])
    sellers = deals.map(it => if it.oddity == :by_the_manager { dewi } else { village.grower })
    to_sell = List.filled_by(deals.size, i => {
      measures = if deals[i].oddity == :unpriced { large_log } else { medium_log }
      Village { ..village, grower: sellers[i] }.log_to_sell(:a, deals[i].theirs, measures)
    })

    wait(48h)
    var ids = List<Text>()
    for i, deal in deals {
      buyer_id = if deal.oddity == :to_another_buyer { other_id } else { village.buyer_id }
      terms = Terms { ..village.terms(deal.day), buyer_id, paid: deal.paid }
      ids.push(sellers[i].send(Server.selling.record([to_sell[i]], terms)))
      if deal.oddity == :canceled {
        dewi.send(Server.corrections.cancel(seen_sale(dewi, ids[i])))
      }
    }

    for (reader, is_manager) in [(village.grower, false), (dewi, true)] {
      (positions, totals) = slow_model(deals, is_manager)
      latest = positions[..5].map(i => reader.send(Server.receipts.one(ids[i])).summary)
      expect reader.send(Server.payments.by_buyer(village.buyer_id))
        == PaymentRecord { latest, totals }
    }
  })
}

// Returns the positions of the deals that the reader may list, latest first, and their totals.
fn slow_model(deals: [Deal], is_manager: Bool) -> (List<Int>, Totals) {
  var positions = List<Int>(), totals = no_totals
  for day in reverse 1..=3 {
    for i, deal in reverse deals {
      if deal.day != day or deal.oddity is :canceled | :to_another_buyer { continue }
      is_own = is_manager == (deal.oddity == :by_the_manager)
      if is_own or is_manager { positions.push(i) }
      if not is_own { continue }
      if deal.oddity == :unpriced {
        totals.without_due += 1
      } else if deal.paid is some(paid) {
        totals.sale_count += 1
        totals.paid += paid
        totals.due += 400_000 - 100_000 * Int(deal.theirs)
      } else {
        totals.without_payment += 1
      }
    }
  }

  (positions, totals)
}
