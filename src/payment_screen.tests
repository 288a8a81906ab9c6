// "What they paid", on a buyer's screen.
import calls { Edit }
import test_tabs { BrowserTab, css }
import server/scenarios { kill, start, wait }
import ../share/grades { Grade }
import ../share/prices { Amount, PriceList, Rates }
import ../share/timber { Measures }
import ./buyers
import ./corrections
import ./helpers/accounts { member }
import ./helpers/screens { card_figures, check_fits, shown_plan, table_rows }
import ./helpers/village {
  Village, add_buyer, enter_haulage, large_log, medium_prices, named, seen_sale, set_prices,
  stop_buying, usual_prices,
}
import ./main { play }
import ./selling { LogToSell, Terms }

with scenarios, test_tabs

fn open_buyer(village: Village) -> BrowserTab {
  village.grower.open_tab("/buyers/{village.buyer_id}")
}

// The summary, or what's said in its place, and then each listed sale.
fn shown(tab: BrowserTab) -> List<Text> {
  tab.texts(css(".payments :is(.sum, .empty)")) + table_rows(tab, "Latest sales")
}

fn record(village: Village, to_sell: [LogToSell], day_of_march: Int, paid: Amount?) -> Text {
  village.grower.send(Server.selling.record(to_sell, Terms { ..village.terms(day_of_march), paid }))
}

fn kept(village: Village, grade: Grade) -> LogToSell { village.log_to_sell(grade, grade) }

// Returns the village and its two sales, oldest first. It's then the second of March.
fn after_two_sales() -> (Village, Text, Text) {
  village = Village()
  first = village.sell([(:a, :a), (:a, :b)], paid: 650_000)
  to_sell = List.filled_by(3, _ => kept(village, :b))
  wait(24h)
  second = record(village, to_sell, 2, 900_000)
  (village, first, second)
}

const two_summed =
  "For 2 sales, you were paid Rp 1,550,000 of Rp 1,600,000 due. That's Rp 50,000 short, or 3%."

const first_row = "Mar 1, 2027 | 2 | Rp 700,000 | Rp 650,000 | −Rp 50,000"
const second_row = "Mar 2, 2027 | 3 | Rp 900,000 | Rp 900,000 | No difference"
const two_sales: List<Text> = [two_summed, second_row, first_row]

const nothing_to_sum =
  "There's nothing to sum up, since no sale of yours has both a due and a payment."

const one_unpaid = "This leaves out 1 sale with no payment yet."
const no_sale = "There's no sale to show."

const both_tables = ".pattern, .payments :is(p, div, th, td)"

test "the sales are listed newest first under their sum, and each leads to its receipt" {
  play(() => {
    (village, first, second) = after_two_sales()
    tab = open_buyer(village)
    expect shown(tab) == two_sales
    for (day, id) in [("Mar 1, 2027", first), ("Mar 2, 2027", second)] {
      tab.click(day)
      expect tab.address() == "/sales/{id}"
      tab.back()
    }
  })
}

test "a payment counts once it's entered, even if it's 0, and changes no card or plan" {
  play(() => {
    (village, _, _) = after_two_sales()
    tab = open_buyer(village)
    id = record(village, [kept(village, :c)], 2, none)
    _ = village.graded_log(:a)
    wait(15s)
    expect shown(tab) == [
      "{two_summed} {one_unpaid}",
      "Mar 2, 2027 | 1 | Rp 200,000 | – | –",
      second_row,
      first_row,
    ]

    comparing = village.grower.open_tab("/")
    before = (comparing.texts(card_figures), shown_plan(comparing))
    expect before.0.has("Rp 350,000") and before.1.has("Total take-home Rp 350,000")
    receipt = village.grower.open_tab("/sales/{id}")
    for (typed, sum, cells) in [
      (
        "250,000",
        "Rp 1,800,000 of Rp 1,800,000 due. That's paid in full.",
        "Rp 250,000 | +Rp 50,000",
      ),
      (
        "0",
        "Rp 1,550,000 of Rp 1,800,000 due. That's Rp 250,000 short, or 14%.",
        "Rp 0 | −Rp 200,000",
      ),
    ] {
      receipt.click("Edit grades or payment")
      receipt.type("Rupiah paid", typed)
      receipt.click("Save")
      wait(15s)
      expect shown(tab) == [
        "For 3 sales, you were paid {sum}",
        "Mar 2, 2027 | 1 | Rp 200,000 | {cells}",
        second_row,
        first_row,
      ]
      expect (comparing.texts(card_figures), shown_plan(comparing)) == before
    }
  })
}

test "five sales are listed, by day and then as they were recorded, and all are summed" {
  play(() => {
    village = Village()
    to_sell = List.filled_by(8, _ => kept(village, :a))
    wait(24h)
    for i in 0..7 {
      _ = record(village, [to_sell[i]], 2, Amount.of(380_000 + 1_000 * i))
    }

    rows =
      [6, 5, 4, 3, 2].map(i => "Mar 2, 2027 | 1 | Rp 400,000 | Rp 38{i},000 | −Rp {20 - i},000")
    tab = open_buyer(village)
    expect shown(tab)[1..] == rows
      and shown(tab)[0]
        == "For 7 sales, you were paid Rp 2,681,000 of Rp 2,800,000 due. That's Rp 119,000 short, or 4%."

    _ = record(village, [to_sell[7]], 1, 400_000)
    wait(15s)
    expect shown(tab)[1..] == rows
      and shown(tab)[0]
        == "For 8 sales, you were paid Rp 3,081,000 of Rp 3,200,000 due. That's Rp 119,000 short, or 4%."
  })
}

test "new prices and haulage change no due, and a sale with no due isn't summed" {
  play(() => {
    (village, _, _) = after_two_sales()
    wait(24h)
    set_prices(village.grader, village.buyer_id, medium_prices(8_000, 6_000, 4_000, 2_000))
    enter_haulage(village.grader, village.buyer_id, 50_000, 200_000)
    expect shown(open_buyer(village)) == two_sales

    large = village.log_to_sell(:a, :a, large_log)
    _ = record(village, [large], 3, 1_000_000)
    expected: List<Text> = [
      "{two_summed} This leaves out 1 sale with no due.",
      "Mar 3, 2027 | 1 | – | Rp 1,000,000 | –",
      second_row,
      first_row,
    ]
    expect shown(open_buyer(village)) == expected
    kill()
    start([])
    expect shown(open_buyer(village)) == expected
  })
}

test "a buyer's first price list gives them an estimate, but gives no due to an earlier sale" {
  play(() => {
    jati = Village()
    baru = Village { ..jati, buyer_id: jati.grader.send(Server.buyers.add(named("Baru"))) }
    id = baru.sell([(:a, :b)], paid: 250_000)
    _ = baru.graded_log(:a)
    tab = baru.grower.open_tab("/")
    expect tab.texts(css(".no-estimate :is(a, small)"))[..2]
      == ["Baru", "Their prices haven't been entered."]

    wait(9h)  // It's now the second in Java.
    set_prices(baru.grader, baru.buyer_id, usual_prices)
    wait(15s)
    expect tab.texts(css(".bid :is(h3, .probable)")) == ["Baru", "Rp 300,000"]
    expect tab.is_visible("Their list says Rp 400,000")

    tab.visit("/sales/{id}")
    expect table_rows(tab, "Logs sold") == ["Log 1 | 25 × 204 cm | A | B | No price | –"]
    expect shown(open_buyer(baru))[0] == "{nothing_to_sum} This leaves out 1 sale with no due."
  })
}

test "an open screen follows a correction and each cancellation" {
  play(() => {
    (village, first, second) = after_two_sales()
    (tab, receipt) = (open_buyer(village), village.grower.open_tab("/sales/{first}"))
    receipt.click("Edit grades or payment")
    receipt.click("Sold log 1 as B")
    receipt.click("Save")
    wait(15s)
    expect shown(tab) == [
      "For 2 sales, you were paid Rp 1,550,000 of Rp 1,500,000 due. That's Rp 50,000 over, or 3%.",
      second_row,
      "Mar 1, 2027 | 2 | Rp 600,000 | Rp 650,000 | +Rp 50,000",
    ]

    receipt.click("Cancel sale")
    receipt.click("Cancel it")
    wait(15s)
    expect shown(tab) == [
      "For 1 sale, you were paid Rp 900,000 of Rp 900,000 due. That's paid in full.",
      second_row,
    ]

    receipt.visit("/sales/{second}")
    receipt.click("Cancel sale")
    receipt.click("Cancel it")
    wait(15s)
    expect shown(tab) == [no_sale]
  })
}

test "each buyer has just their own sales, even once they no longer buy" {
  play(() => {
    (jati, _, _) = after_two_sales()
    buyer_id = add_buyer(jati.grader, "Raja Kayu", medium_prices(5_000, 3_500, 1_500, 1_000))
    raja = Village { ..jati, buyer_id }
    _ = record(raja, [kept(raja, :a)], 2, none)
    expect shown(open_buyer(jati)) == two_sales
    expected: List<Text> = ["{nothing_to_sum} {one_unpaid}", "Mar 2, 2027 | 1 | Rp 500,000 | – | –"]
    expect shown(open_buyer(raja)) == expected

    stop_buying(raja.grader, buyer_id, "Raja Kayu")
    tab = open_buyer(raja)
    expect tab.has_text(css(".alert"), "no longer buys") and shown(tab) == expected
  })
}

test "the manager sees another's sales with no payments, and anyone else doesn't see them" {
  play(() => {
    (village, _, _) = after_two_sales()
    for grower in [member("budi"), village.grader] {
      tab = open_buyer(Village { ..village, grower })
      expect shown(tab) == [no_sale] and tab.has_text(css(".payments"), "Only your own sales")
    }

    dewis = Village { ..village, grower: member("dewi", :manager) }
    tab = open_buyer(dewis)
    sris: List<Text> = [
      "Mar 2, 2027 | 3 | Rp 900,000 | Private | –",
      "Mar 1, 2027 | 2 | Rp 700,000 | Private | –",
    ]
    expect shown(tab)[0] == nothing_to_sum and shown(tab)[1..] == sris
    expect tab.has_text(css(".payments"), "Everyone's sales are listed")

    _ = record(dewis, [kept(dewis, :d)], 2, 99_999)
    wait(15s)
    expect shown(tab)[2..] == sris
      and shown(tab)[..2] == [
        "For 1 sale, you were paid Rp 99,999 of Rp 100,000 due. That's Rp 1 short, or 0%.",
        "Mar 2, 2027 | 1 | Rp 100,000 | Rp 99,999 | −Rp 1",
      ]
    expect shown(open_buyer(village)) == two_sales
  })
}

test "the summary says how many of the reader's own sales it leaves out, and why" {
  play(() => {
    village = Village()
    large = List.filled_by(2, _ => village.log_to_sell(:a, :a, large_log))
    tab = open_buyer(village)
    managers = open_buyer(Village { ..village, grower: member("dewi", :manager) })
    one_summed: Text =
      "For 1 sale, you were paid Rp 400,000 of Rp 400,000 due. That's paid in full."
    _ = record(village, [kept(village, :a)], 1, 400_000)
    second = record(village, [kept(village, :a), large[0]], 1, 0)
    wait(15s)
    expect shown(tab)[0] == "{one_summed} This leaves out 1 sale with no due."

    third = record(village, [kept(village, :b)], 1, none)
    fourth = record(village, [large[1]], 1, none)
    wait(15s)
    expect shown(tab)[0]
      == "{one_summed} This leaves out 2 sales with no due, and 1 more with no payment yet."
    expect shown(managers)[0] == nothing_to_sum
    check_fits(tab, both_tables)

    receipt = village.grower.open_tab("/sales/{third}")
    receipt.click("Edit grades or payment")
    receipt.type("Rupiah paid", "300,000")
    receipt.click("Save")
    wait(15s)
    both_summed: Text =
      "For 2 sales, you were paid Rp 700,000 of Rp 700,000 due. That's paid in full."
    expect shown(tab)[0] == "{both_summed} This leaves out 2 sales with no due."

    for id in [second, fourth] {
      village.grower.send(Server.corrections.cancel(seen_sale(village.grower, id)))
    }

    wait(15s)
    expect shown(tab)[0] == both_summed and shown(managers)[0] == nothing_to_sum
  })
}

// ## On a phone

test "400 logs and a payment of a billion fit a phone" {
  set_time_limit(5m)
  play(() => {
    village = Village()
    paid: [Amount?] = [1_000_000_000, 30_000_000, 19_000_000, none]
    for i, grade in Grade.all {
      _ = village.sell(List.filled(100, (grade, grade)), paid: paid[i])
    }

    tab = open_buyer(village)
    expect shown(tab) == [
      "For 3 sales, you were paid Rp 1,049,000,000 of Rp 90,000,000 due. That's Rp 959,000,000 over, or 1,066%. {one_unpaid}",
      "Mar 1, 2027 | 100 | Rp 10,000,000 | – | –",
      "Mar 1, 2027 | 100 | Rp 20,000,000 | Rp 19,000,000 | −Rp 1,000,000",
      "Mar 1, 2027 | 100 | Rp 30,000,000 | Rp 30,000,000 | No difference",
      "Mar 1, 2027 | 100 | Rp 40,000,000 | Rp 1,000,000,000 | +Rp 960,000,000",
    ]
    check_fits(tab, both_tables)
  })
}

test "the largest payment, for the cheapest log or for a load of the dearest, fits a phone" {
  set_time_limit(5m)
  play(() => {
    village = Village()
    small = Rates { a: 50_000, b: 50_000, c: 50_000, d: 50_000 }
    large = Rates { ..small, a: 500_000_000 }
    set_prices(village.grader, village.buyer_id, PriceList { small, medium: none, large })
    tab = open_buyer(village)
    for (measures, count, sum) in [
      (
        Measures { diameter: 4, length: 40 },
        1,
        "For 1 sale, you were paid Rp 1,000,000,000,000 of Rp 50 due. That's Rp 999,999,999,950 over, or 1,999,999,999,900%.",
      ),
      (
        Measures { diameter: 150, length: 2_000 },
        120,
        "For 2 sales, you were paid Rp 2,000,000,000,000 of Rp 2,120,580,000,050 due. That's Rp 120,580,000,050 short, or 6%.",
      ),
    ] {
      to_sell = List.filled_by(count, _ => village.log_to_sell(:a, :a, measures))
      _ = record(village, to_sell, 1, 1_000_000_000_000)
      tab.reload()
      expect shown(tab)[0] == sum
      check_fits(tab, both_tables)
    }
  })
}
