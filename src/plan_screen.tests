// What the first screen says of a load's plan.
import calls { Edit, Seen }
import test_tabs { BrowserTab, css }
import server/scenarios { wait }
import ../share/grades { Grade }
import ../share/timber { Measures }
import ./buyers
import ./corrections
import ./grading
import ./helpers/accounts { signed_in }
import ./helpers/market { Market }
import ./helpers/screens { Interruption, card_figures, interrupt, shown_plan }
import ./helpers/village {
  Village, enter_haulage, large_log, medium_log, named, seen_sale, stop_buying,
}
import ./logs { LogFacts }
import ./main { play }
import ./receipts

with scenarios, test_tabs

const three_parts: List<Text> = [
  "To Raja Kayu", "Logs 1–4", "Rp 1,700,000",
  "To Sumber Baru", "Logs 5–7", "Rp 1,020,000",
  "To Jati Mulya", "Logs 8, 9", "Rp 350,000",
]

const usual_plan: List<Text> =
  ["Total take-home Rp 3,070,000", "That's Rp 220,000 more than Jati Mulya alone."] + three_parts

const without_sumber: List<Text> = [
  "Total take-home Rp 2,950,000",
  "That's Rp 100,000 more than Jati Mulya alone.",
  "To Raja Kayu",
  "Logs 1–4",
  "Rp 1,700,000",
  "To Jati Mulya",
  "Logs 5–7",
  "Logs 8, 9",
  "Rp 1,250,000",
]

const no_estimate = "No buyer who may be used has an estimate."
const not_worth_it = "Not worth hauling in this plan."

fn guess(tab: BrowserTab, grade: Str, count: Int) {
  tab.click("Try logs that aren't graded yet")
  tab.type("Diameter (cm)", "25")
  tab.type("Length (cm)", "204")
  tab.type("Likely grade", grade)
  tab.type("How many", "{count}")
  tab.click("Add to the load")
}

test "the plan sends each grade where it does best, even to a buyer with no estimate for it all" {
  play(() => {
    tab = Market().grower.open_tab("/")
    expect shown_plan(tab) == usual_plan and tab.texts(css(".no-estimate a")) == ["Sumber Baru"]
    expect tab.texts(css(".part :is(.top p, .take-home .muted, .warning)")) == [
      "4 logs, 0.400 m³",
      "probably Rp 1,880,000",
      "Haulage Rp 180,000",
      "3 logs, 0.300 m³",
      "probably Rp 1,020,000",
      "Haulage Rp 0",
      "A rough guess: they've bought only 2 logs of grade B.",
      "2 logs, 0.200 m³",
      "probably Rp 400,000",
      "Haulage Rp 50,000",
    ]
  })
}

test "the plan keeps to the number of buyers that the grower allows" {
  play(() => {
    tab = Market().grower.open_tab("/")
    tab.click("At most 2 buyers")
    expect shown_plan(tab) == [
      "Total take-home Rp 2,980,000",
      "That's Rp 130,000 more than Jati Mulya alone.",
      "To Raja Kayu",
      "Logs 1–4",
      "Logs 8, 9",
      "Rp 1,960,000",
      "To Sumber Baru",
      "Logs 5–7",
      "Rp 1,020,000",
    ]
    tab.click("At most 1 buyer")
    expect shown_plan(tab) == [
      "Total take-home Rp 2,850,000",
      "To Jati Mulya",
      "Logs 1–4",
      "Logs 5–7",
      "Logs 8, 9",
      "Rp 2,850,000",
    ]
  })
}

test "of equal plans, the one with the fewest buyers is shown" {
  play(() => {
    expect shown_plan(Market([:a, :a, :c, :c]).grower.open_tab("/"))
      == ["Total take-home Rp 1,150,000", "To Jati Mulya", "Logs 1, 2", "Logs 3, 4", "Rp 1,150,000"]
  })
}

test "a guessed log that nobody has an estimate for stays at home, and the rest are still planned" {
  play(() => {
    tab = Market().grower.open_tab("/")
    guess(tab, "D", 1)
    expect tab.count(css(".bid")) == 0
    expect shown_plan(tab)
      == ["Total take-home Rp 3,070,000"]
        + three_parts
        + ["Staying at home", "1 guessed log of 25 × 204 cm", no_estimate]
  })
}

test "a buyer's reason names every grade or size that they lack, and the plan keeps those at home" {
  play(() => {
    village = Village()
    _ = (village.sell([(:a, :a)]), village.graded_log(:c), village.graded_log(:d))
    for measures in [Measures { ..medium_log, diameter: 15 }, large_log] {
      _ = village.graded_log(:a, measures)
    }

    tab = village.grower.open_tab("/")
    reasons = css(".no-estimate small")
    expect tab.texts(reasons) == ["They've never bought a grade C or D log from the cooperative."]
    tab.click("Log 2, grade C")
    tab.click("Log 3, grade D")
    expect tab.texts(reasons) == ["They have no price for small or large logs."]
    expect shown_plan(tab) == [
      "Everything stays at home.",
      "Total take-home Rp 0",
      "Staying at home",
      "Logs 4, 5",
      no_estimate,
    ]
  })
}

test "guessed logs are planned with the graded ones, and unticked ones aren't" {
  play(() => {
    tab = Market([:a, :b]).grower.open_tab("/")
    tab.click("Log 1, grade A")
    guess(tab, "B", 2)
    expect shown_plan(tab) == [
      "Total take-home Rp 1,020,000",
      "To Sumber Baru",
      "Log 2; 2 guessed logs of 25 × 204 cm",
      "Rp 1,020,000",
    ]
  })
}

test "leaving a buyer out changes only the plan, which also follows a canceled sale" {
  play(() => {
    market = Market()
    tab = market.grower.open_tab("/")
    cards = tab.texts(card_figures)
    tab.click("Buyers to use: 3 of 3")
    tab.click("Use Sumber Baru")
    expect shown_plan(tab) == without_sumber and tab.is_visible("Buyers to use: 2 of 3")
    expect tab.texts(card_figures) == cards and tab.texts(css(".no-estimate a")) == ["Sumber Baru"]
    tab.click("Use Sumber Baru")
    expect shown_plan(tab) == usual_plan

    admin = signed_in("admin")
    [sale] = admin.send(Server.receipts.list()).filter(it => it.buyer_id == market.sumber)
      else panic("they've had just one sale")
    admin.send(Server.corrections.cancel(seen_sale(admin, sale.id)))
    wait(15s)
    expect shown_plan(tab) == without_sumber
  })
}

test "a buyer who is left out counts toward neither the gain nor a log's reason to stay" {
  play(() => {
    tab = Market([:b, :c]).grower.open_tab("/")
    tab.click("Buyers to use: 3 of 3")
    tab.click("Use Jati Mulya")
    expect tab.is_visible("That's Rp 110,000 more than Raja Kayu alone.")
    tab.click("Use Raja Kayu")
    expect shown_plan(tab) == [
      "Total take-home Rp 340,000", "To Sumber Baru", "Log 1", "Rp 340,000",
      "Staying at home", "Log 2", no_estimate,
    ]
  })
}

test "the choices last as long as the ticked logs do" {
  play(() => {
    tab = Market().grower.open_tab("/")
    tab.click("Log 9, grade C")
    tab.click("At most 2 buyers")
    tab.click("Buyers to use: 3 of 3")
    tab.click("Use Raja Kayu")
    chosen = shown_plan(tab)
    tab.click("My logs")
    tab.click("Compare")
    expect shown_plan(tab) == chosen and tab.is_visible("Buyers to use: 2 of 3")
    expect tab.attribute("At most 2 buyers", "aria-pressed") == "true"
    tab.reload()
    expect shown_plan(tab) == usual_plan
  })
}

test "a log that isn't worth hauling stays at home, and the plan says so if all do" {
  play(() => {
    market = Market([:b, :b, :b, :c])
    stop_buying(market.grader, market.raja, "Raja Kayu")
    enter_haulage(market.grader, market.jati, 250_000, 0)
    tab = market.grower.open_tab("/")
    expect shown_plan(tab) == [
      "Total take-home Rp 1,020,000",
      "That's Rp 170,000 more than Jati Mulya alone.",
      "To Sumber Baru",
      "Logs 1–3",
      "Rp 1,020,000",
      "Staying at home",
      "Log 4",
      not_worth_it,
    ]

    for number in 1..=3 { tab.click("Log {number}, grade B") }
    expect tab.has_text(css(".bid"), "Take-home −Rp 50,000")
    expect shown_plan(tab) == [
      "Everything stays at home.",
      "Total take-home Rp 0",
      "That's Rp 50,000 more than Jati Mulya alone.",
      "Staying at home",
      "Log 4",
      not_worth_it,
    ]
  })
}

test "a plan that can't be fetched doesn't leave the last load's in its place, or take the cards" {
  play(() => {
    tab = Market().grower.open_tab("/")
    tab.set_network(:lost_request(1_000), only: "POST /_calls/plans/best")
    tab.click("Log 9, grade C")
    wait(60s)
    expect tab.has_text(css(".plan"), "This load couldn't be planned.")
    expect shown_plan(tab).is_empty() and tab.count(css(".bid")) == 2
    tab.set_network(:ok)
    tab.click("Log 9, grade C")
    expect shown_plan(tab) == usual_plan
  })
}

// ## From a part to its sale

const sale_rows = css("form .list > li > div")
const chosen_grades = css("form [aria-pressed=true]")

test "a part leads to its sale, and the plan then covers what's left" {
  play(() => {
    market = Market()
    tab = market.grower.open_tab("/")
    tab.click("Record this sale to Sumber Baru")
    if each(false, true) { tab.reload() }
    expect tab.value("Buyer") == market.sumber and tab.count(chosen_grades) == 0
    expect tab.texts(sale_rows)
      == [5, 6, 7].map(number => "Log {number} 25 × 204 cm Planned for Sumber Baru")
        + [1, 2, 3, 4, 8, 9].map(number => "Log {number} 25 × 204 cm")

    for number in 5..=7 { tab.click("Sold log {number} as B") }
    tab.click("Record sale of 3 logs")
    expect tab.title() == "Sale to Sumber Baru"
    tab.click("Compare")
    expect shown_plan(tab) == [
      "Total take-home Rp 2,050,000",
      "That's Rp 90,000 more than Raja Kayu alone.",
      "To Raja Kayu",
      "Logs 1–4",
      "Rp 1,700,000",
      "To Jati Mulya",
      "Logs 8, 9",
      "Rp 350,000",
    ]
  })
}

test "a part with only guessed logs has no link, and a log from another part can still be sold" {
  play(() => {
    tab = Market([:a, :a, :a, :b]).grower.open_tab("/")
    guess(tab, "C", 2)
    expect tab.count(css(".part")) == 3
    expect tab.texts(css(".part a"))
      == ["Record this sale to Raja Kayu", "Record this sale to Sumber Baru"]
    tab.click("Record this sale to Sumber Baru")
    tab.click("Sold log 1 as A")
    interrupt(tab, each(Interruption.all))
    expect tab.count(css(".planned")) == 1
    tab.click("Record sale of 1 log")
    expect tab.title() == "Sale to Sumber Baru" and tab.is_visible("Log 1")
  })
}

test "a half-entered sale to another buyer outlasts a part's link, and that part's sale too" {
  play(() => {
    market = Market([:a, :b])
    tab = market.grower.open_tab("/sales/new")
    tab.type("Buyer", "Raja Kayu")
    tab.click("Sold log 1 as B")
    tab.type("Rupiah paid, if you know yet", "350.000")
    tab.click("Compare")
    tab.click("Record this sale to Sumber Baru")
    expect tab.value("Buyer") == market.sumber and tab.count(chosen_grades) == 0
    if each(false, true) {
      tab.click("Sold log 2 as B")
      tab.click("Record sale of 1 log")
      tab.visit("/sales/new")
    } else {
      tab.click("Continue here")
    }

    expect tab.texts(chosen_grades) == ["B"]
    tab.click("Record sale of 1 log")
    expect market.grower.send(Server.receipts.list())
      .any(it => it.buyer_id == market.raja and it.paid == 350_000)
  })
}

test "a sale that was begun for the part's buyer comes back, with a warning if that was changed" {
  play(() => {
    market = Market([:a, :b])
    tab = market.grower.open_tab("/sales/new?buyer={market.sumber}")
    tab.click("Sold log 1 as C")
    is_changed = each(false, true)
    if is_changed { tab.type("Buyer", "Raja Kayu") }
    tab.click("Compare")
    tab.click("Record this sale to Sumber Baru")
    expect tab.texts(chosen_grades) == ["C"] and tab.count(css(".planned")) == 1
    expect tab.is_visible("The marked logs were planned for Sumber Baru, who isn't chosen.")
      == is_changed
  })
}

// ## At full size

test "a plan of 1,000 logs fits a phone, follows a change, and leads to its sale" {
  set_time_limit(5m)
  play(() => {
    market = Market([])
    for _ in 0..10 {
      for i, number in market.grower.send(Server.logs.add(medium_log, 100)) {
        seen = Seen.of(LogFacts { number, measures: medium_log, grade: none })
        market.grader.send(
          Server.grading.give(seen, if i % 2 == 0 { Grade.b } else { Grade.c }, "")
        )
      }
    }

    tab = market.grower.open_tab("/")
    tab.resize(360, 740)
    expect tab.is_visible("Total take-home Rp 269,950,000")
    expect not tab.overflows_horizontally(css("html, .plan :is(h3, p, a, ul, li > div)"))

    enter_haulage(market.grader, market.sumber, 100_000_000, 0)
    wait(15s)
    expect tab.is_visible("Total take-home Rp 249,950,000")
    tab.click("Record this sale to Jati Mulya")
    tab.reload()
    expect tab.count(css(".planned")) == 1_000
  })
}

test "a long name and the largest haulage fit a phone" {
  play(() => {
    market = Market()
    name = "Perusahaan Dagang Sumber Rejeki Baru Makmur Sentosa Gunungkidul"
    _ = market.grader.send(
      Server.buyers.update(market.sumber, Edit.of(named("Sumber Baru"), named(name)))
    )
    enter_haulage(market.grader, market.raja, 100_000_000, 10_000_000)
    tab = market.grower.open_tab("/")
    tab.resize(360, 740)
    texts = css("html, main :is(h3, p, a, strong, small, label)")
    tab.click("Buyers to use: 3 of 3")
    expect not tab.overflows_horizontally(texts)
    tab.click("Record this sale to {name}")
    expect not tab.overflows_horizontally(texts)
    tab.visit("/buyers/{market.raja}")
    expect not tab.overflows_horizontally(texts)
  })
}
