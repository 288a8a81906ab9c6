import server/scenarios { wait }
import ./buyers { medium_prices, set_prices }
import ./main { play }
import ./people { member }
import ./sales { Village, a_as_b }

with scenarios

test "a sale is valued by the list of its day, whatever is posted later" {
  play(() => {
    village = Village()
    verdicts = [a_as_b(village.graded_log(:a))]
    wait(24h)
    set_prices(village.joko, village.buyer_id, medium_prices(9_000, 8_000, 7_000, 6_000))
    id = village.sri.send(Server.sales.record(verdicts, village.terms(1)))
    expect village.sri.send(Server.receipts.one(id)).summary.worth
      == Worth { by_ours: 400_000, by_theirs: 300_000 }
  })
}

test "a sale has no total if the list has no price for one of its logs" {
  play(() => {
    village = Village()
    large = village.graded_log(:a, measures: Measures { diameter: 40, length: 200 })
    verdicts = [a_as_b(large), a_as_b(village.graded_log(:a))]
    id = village.sri.send(Server.sales.record(verdicts, village.terms()))
    receipt = village.sri.send(Server.receipts.one(id))
    expect receipt.summary.worth is none and receipt.lines[1].worth is not none
  })
}

test "the manager sees a sale but not its payment, and a grader or another grower sees neither" {
  play(() => {
    village = Village()
    id = village.sell([(:a, :b)], paid: 290_000)
    expect village.sri.send(Server.receipts.one(id)).summary.paid == 290_000
    expect member("dewi", :manager).send(Server.receipts.one(id)).summary.paid is none
    for outsider in [member("budi"), village.joko] {
      expect outsider.send(Server.receipts.one(id)) fails e and e.kind is :not_found
      expect outsider.send(Server.receipts.list()).is_empty()
    }
  })
}
