import test_tabs { css }
import server/scenarios { wait }
import ../share/loads { Estimate }
import ./helpers/accounts { member }
import ./helpers/screens { table_rows }
import ./helpers/village {
  Village, a_as_b, give_grade, medium_prices, regraded_village, set_prices,
}
import ./main { play }
import ./selling
import ../share/timber

with scenarios

test "a sale is valued by the list of its day, whatever is posted later" {
  play(() => {
    village = Village()
    to_sell = [a_as_b(village.graded_log(:a))]
    set_prices(village.grader, village.buyer_id, medium_prices(5_000, 4_500, 2_000, 1_000))
    wait(24h)
    set_prices(village.grader, village.buyer_id, medium_prices(9_000, 8_000, 7_000, 6_000))
    id = village.grower.send(Server.selling.record(to_sell, village.terms(1)))
    expect village.grower.send(Server.receipts.one(id)).summary.worth
      == Worth { by_ours: 500_000, by_theirs: 450_000 }
  })
}

test "a sale has no total if the list has no price for one of its logs" {
  play(() => {
    village = Village()
    large = village.log_to_sell(:a, :b, timber.Measures { diameter: 40, length: 200 })
    to_sell = [large, a_as_b(village.graded_log(:a))]
    id = village.grower.send(Server.selling.record(to_sell, village.terms()))
    receipt = village.grower.send(Server.receipts.one(id))
    expect receipt.summary.worth is none and receipt.lines[1].worth is not none
  })
}

test "the manager sees a sale but not its payment, and a grader or another grower sees neither" {
  play(() => {
    village = Village()
    id = village.sell([(:a, :b)], paid: 290_000)
    expect village.grower.send(Server.receipts.one(id)).summary.paid == 290_000
    expect member("dewi", :manager).send(Server.receipts.one(id)).summary.paid is none
    for outsider in [member("budi"), village.grader] {
      expect outsider.send(Server.receipts.one(id)) fails e and e.kind is :not_found
      expect outsider.send(Server.receipts.list()).is_empty()
    }
  })
}

// ## Through the page

test "a grower records the buyer's grades, and sees what they cost" with test_tabs {
  play(() => {
    village = Village()
    for grade in [grades.Grade.a, :b, :c, :d] { _ = village.graded_log(grade) }
    tab = village.grower.open_tab("/sales")
    expect tab.is_visible("No sales have been recorded yet.")
    tab.click("Record a sale")
    tab.type("Buyer", "Jati Mulya")
    tab.click("Record sale of 0 logs")
    expect tab.is_visible("Choose the buyer's grade for each log that you sold.")

    for pick in ["1 as D", "2 as B", "3 as B", "4 as D", "4 as D"] { tab.click("Sold log {pick}") }
    tab.type("Rupiah paid, if you know yet", "690,000")
    tab.click("Record sale of 3 logs")
    expect tab.texts(css(".stats dd"))
      == ["1 of 3", "Rp 900,000", "Rp 700,000", "−Rp 200,000", "Rp 690,000"]
    expect table_rows(tab, "Logs sold") == [
      "Log 1 | 25 × 204 cm | A | D | Rp 100,000 | −Rp 300,000",
      "Log 2 | 25 × 204 cm | B | B | Rp 300,000 | No change",
      "Log 3 | 25 × 204 cm | C | B | Rp 300,000 | +Rp 100,000",
    ]

    tab.click("Sales")
    expect table_rows(tab, "Sales")
      == ["Jati Mulya | Mar 1, 2027 | 3 | 1 | −Rp 200,000 | Rp 690,000"]
    expect table_rows(member("dewi", :manager).open_tab("/sales"), "Sales")
      == ["Jati Mulya | Mar 1, 2027 | sri | 3 | 1 | −Rp 200,000 | Private"]
    tab.click("My logs")
    expect tab.texts(css("td .status")) == ["Ready to sell", "Sold", "Sold", "Sold"]
    tab.click("Log 2")
    tab.click("See its sale")
    expect tab.title() == "Sale to Jati Mulya"
  })
}

test "a regrading after the sale's day doesn't hide a downgrade" with test_tabs {
  play(() => {
    village = regraded_village()
    tab = village.grower.open_tab("/sales/new?buyer={village.buyer_id}")
    tab.type("Day of the sale", "2027-03-02")
    tab.click("Sold log 1 as C")
    tab.click("Record sale of 1 log")
    expect table_rows(tab, "Logs sold")
      == ["Log 1 | 25 × 204 cm | A | C | Rp 200,000 | −Rp 200,000"]
    expect tab.texts(css(".stats dd"))
      == ["1 of 1", "Rp 400,000", "Rp 200,000", "−Rp 200,000", "Not entered"]
    tab.click("Sales")
    expect table_rows(tab, "Sales") == ["Jati Mulya | Mar 2, 2027 | 1 | 1 | −Rp 200,000 | –"]
    expect village.outlook_for(:a) == :estimate(Estimate { listed: 400_000, probable: 200_000 })
    expect village.outlook_for(:c) == :never_bought([:c])

    tab.visit("/logs/1")
    expect tab.texts(css(".stats dd"))[0] == "C"
    expect tab.texts(css(".list .grade-mark")) == ["C", "A"]
  })
}

// The grades, if any, that a log is given in the first and the last minutes of one day.
data Regradings { early: grades.Grade?, late: grades.Grade? }

test "a sale counts the last grade given by its day, whatever is given before or after" (
  first: grades.Grade,
  days: (Regradings, Regradings),
  theirs: grades.Grade,
) with test_tabs {
  set_time_limit(2m)
  play(() => {
    village = Village()
    number = village.graded_log(first)
    var by_day: List<grades.Grade> = [first]
    wait(8h)  // The second of March has just begun in Java.
    for given in [days.0, days.1] {
      if given.early is some(grade) { give_grade(village.grader, number, grade) }
      wait(23h + 50m)
      if given.late is some(grade) { give_grade(village.grader, number, grade) }
      wait(10m)
      by_day.push(given.late else given.early else by_day[by_day.size - 1])
    }

    day = each(1..=3)
    ours = by_day[day - 1]
    tab = village.grower.open_tab("/sales/new?buyer={village.buyer_id}")
    tab.click("Sold log 1 as {theirs.letter}")
    tab.type("Day of the sale", "2027-03-0{day}")
    expect tab.texts(css(".list .grade-mark")) == [ours.letter]
    expect tab.has_text(css(".list"), "will count") == (ours != by_day[2])
    tab.click("Record sale of 1 log")

    [sale] = village.grower.send(Server.receipts.list()) else panic("there isn't just one sale")
    expect village.grower.send(Server.receipts.one(sale.id)).lines.map(it => it.ours) == [ours]
    (listed, probable) = (400_000 - 100_000 * Int(ours), 400_000 - 100_000 * Int(theirs))
    expect sale.worth == Worth { by_ours: listed, by_theirs: probable }
    for grade in grades.Grade.all {
      expect village.outlook_for(grade)
        == if grade == ours {
          :estimate(Estimate { listed, probable })
        } else {
          :never_bought([grade])
        }
    }
  })
}

test "a sale is recorded once, even if its reply is lost" with test_tabs {
  play(() => {
    village = Village()
    _ = village.graded_log(:a)
    tab = village.grower.open_tab("/sales/new?buyer={village.buyer_id}")
    tab.click("Sold log 1 as B")
    tab.set_network(each(:lost_reply(1), :repeat(5s)))
    tab.click("Record sale of 1 log")
    wait(45s)
    [sale] = village.grower.send(Server.receipts.list()) else panic("there isn't just one sale")
    expect tab.address() == "/sales/{sale.id}"
  })
}

test "the grader's form goes away when the log is sold" with test_tabs {
  play(() => {
    village = Village()
    to_sell = [a_as_b(village.graded_log(:a))]
    tab = village.grader.open_tab("/logs/1")
    expect tab.is_visible("Save grade")
    _ = village.grower.send(Server.selling.record(to_sell, village.terms()))
    wait(15s)
    expect tab.is_visible("This grade was locked when a sale was recorded.")
    expect tab.count(css("main button")) == 0 and not tab.is_visible("See its sale")
  })
}

test "every log of a long sale can be reached" with test_tabs {
  play(() => {
    village = Village()
    id = village.sell(List.filled(26, (grades.Grade.a, grades.Grade.b)))
    tab = village.grower.open_tab("/sales/{id}")
    tab.click("Next page")
    expect tab.is_visible("Log 26")
  })
}
