import test_tabs { css }
import server/scenarios { becomes_true, kill, start, wait }
import ../share/grades { Grade }
import ./buyers
import ./helpers/accounts { member, signed_in }
import ./helpers/market { Market }
import ./helpers/screens { card_figures }
import ./helpers/village {
  Village, a_as_b, add_buyer, enter_haulage, medium_log, medium_prices, named, set_prices,
  stop_buying,
}
import ./logs
import ./main { play }
import ./receipts
import ./selling

with scenarios

// Jati Mulya lists 400 and 300 thousand for an A and a B log, and has kept our grades. Raja Kayu
// lists 500 and 400, but has called half of our A logs C, and our only B log D. Sri has two A logs
// and a B log ready, which are numbers 6 to 8, and one that isn't graded.
fn village_with_history() -> Village {
  village = Village()
  _ = village.sell([(:a, :a), (:b, :b)])
  harsh_id = add_buyer(village.grader, "Raja Kayu", medium_prices(5_000, 4_000, 2_000, 1_000))
  _ = Village { ..village, buyer_id: harsh_id }.sell([(:a, :a), (:a, :c), (:b, :d)])
  for grade in [Grade.a, :a, :b] { _ = village.graded_log(grade) }
  _ = village.grower.send(Server.logs.add(medium_log, 1))
  village
}

test "a grower sees that the best price list brings the worst payment" with test_tabs {
  play(() => {
    tab = village_with_history().grower.open_tab("/")
    expect tab.is_visible("3 logs, 0.300\u{a0}m³")
    expect tab.texts(css(".finding h2, .finding p")) == [
      "The best price list brings the worst payment",
      "Of those with an estimate, Raja Kayu promises the most, but Jati Mulya would probably pay Rp 300,000 more.",
    ]
    expect tab.texts(css(".bid h3, .bid .badge, .probable")) == [
      "Jati Mulya", "Best take-home", "Best payment", "Rp 1,100,000",
      "Raja Kayu", "Best price list", "Rp 800,000",
    ]
    expect tab.texts(css(".sums > span")) == [
      "Their list says Rp 1,100,000",
      "Their grading: No change",
      "Their list says Rp 1,400,000",
      "Their grading: −Rp 600,000",
    ]
    expect tab.is_visible(
      "A rough guess: they've bought only 2 logs of grade A and 1 log of grade B."
    )

    tab.click("Log 8, grade B")
    expect tab.texts(css(".probable")) == ["Rp 800,000", "Rp 700,000"]
    tab.click("Tick none")
    expect tab.count(css(".bid")) == 0
    tab.click("Tick all")
    expect tab.is_visible("3 logs, 0.300\u{a0}m³")
  })
}

test "the bars are drawn to one scale" with test_tabs {
  play(() => {
    tab = village_with_history().grower.open_tab("/")
    full_width = tab.bounding_boxes(css(".bid .bar"))[0].width
    parts = tab.bounding_boxes(css(".bid .bar > span"))
    expect parts.map(part => (part.width / full_width * 140.0).round()) == [110.0, 80.0, 60.0]
  })
}

test "a buyer who raises grades shows a gain, with a bar that still fits" with test_tabs {
  play(() => {
    village = Village()
    _ = village.sell([(:c, :a)])
    _ = village.graded_log(:c)
    tab = village.grower.open_tab("/")
    expect tab.is_visible("Their grading: +Rp 200,000")
    expect tab.attribute(css(".bid .bar > span"), "style") == "width: 100%;"
  })
}

test "a buyer gets no estimate until they've bought every grade in the load" with test_tabs {
  play(() => {
    village = village_with_history()
    _ = village.graded_log(:c)
    tab = village.grower.open_tab("/")
    reason = "They've never bought a grade C log from the cooperative."
    expect tab.texts(css(".no-estimate a, .no-estimate small"))
      == ["Jati Mulya", reason, "Raja Kayu", reason]
    expect not tab.has_text(css(".offers"), "Rp")

    _ = village.sell([(:c, :d)])
    expect becomes_true(15s, () => tab.texts(css(".probable")) == ["Rp 1,200,000"])
    expect tab.texts(css(".no-estimate a")) == ["Raja Kayu"] and tab.count(css(".bid .badge")) == 0
  })
}

test "an estimate follows the current prices" with test_tabs {
  play(() => {
    village = village_with_history()
    tab = village.grower.open_tab("/")
    set_prices(village.grader, village.buyer_id, medium_prices(6_000, 5_000, 2_000, 1_000))
    expect becomes_true(15s, () => tab.texts(css(".probable")) == ["Rp 1,700,000", "Rp 800,000"])
    expect tab.is_visible("This time, the best price list holds up")
  })
}

test "prices that are over 60 days old come with a warning" with test_tabs {
  play(() => {
    _ = village_with_history()
    (days, is_old) = each((60, false), (61, true))
    wait(24h * days)
    tab = signed_in("sri").open_tab("/")
    expect tab.has_text(css("main"), "These prices are from Mar 1, 2027") == is_old
  })
}

test "an estimate is a rough guess until the buyer has bought 10 logs of each grade in it"
    with test_tabs {
  play(() => {
    village = Village()
    _ = village.sell(List.filled(5, (Grade.a, Grade.a)) + List.filled(5, (Grade.a, Grade.c)))
    _ = village.sell(List.filled(9, (Grade.b, Grade.b)))
    _ = village.sell([(:d, :d)])  // That's few, but the load has no D.
    for grade in [Grade.a, :b] { _ = village.graded_log(grade) }
    tab = village.grower.open_tab("/")
    expect tab.texts(css(".bid small.warning"))
      == ["A rough guess: they've bought only 9 logs of grade B."]

    _ = village.sell([(:b, :b)])
    tab.reload()
    expect tab.count(css(".bid")) == 1 and tab.count(css(".bid small.warning")) == 0
  })
}

test "buyers who tie share a badge, and one with no estimate takes none away" with test_tabs {
  play(() => {
    village = Village()
    _ = village.sell([(:a, :a)])
    for (name, price_of_a, theirs) in [
      ("Kembar", 4_000, Grade.a),
      ("Licik", 5_000, :b),
      ("Murah", 5_000, :d),
    ] {
      buyer_id = add_buyer(village.grader, name, medium_prices(price_of_a, 3_000, 2_000, 1_000))
      _ = Village { ..village, buyer_id }.sell([(:a, theirs)])
    }

    _ = add_buyer(village.grader, "Baru", medium_prices(9_000, 9_000, 9_000, 9_000))
    _ = village.graded_log(:a)
    tab = village.grower.open_tab("/")
    expect tab.texts(css(".bid h3, .bid .badge")) == [
      "Jati Mulya", "Best take-home", "Best payment", "Kembar", "Best take-home", "Best payment",
      "Licik", "Best price list", "Murah", "Best price list",
    ]
    expect tab.texts(css(".finding h2")) == ["The best price list isn't the best payment"]
  })
}

test "a buyer who no longer buys is left out, though a sale to them can still be recorded" {
  play(() => {
    village = village_with_history()
    stop_buying(village.grader, village.buyer_id, "Jati Mulya")
    offers = village.grower.send(Server.offers.compare([Piece { measures: medium_log, grade: :a }]))
    expect offers.map(it => it.buyer) == ["Raja Kayu"]
    expect village.grower.send(Server.selling.record([a_as_b(6)], village.terms())) succeeds
  })
}

const none_buying = "None of the buyers is buying now. See the buyers"

test "when every buyer has stopped, a grower is told so, and is led to their list" with test_tabs {
  play(() => {
    village = Village()
    _ = village.graded_log(:a)
    stop_buying(village.grader, village.buyer_id, "Jati Mulya")
    tab = village.grower.open_tab("/")
    expect tab.texts(css(".empty")) == [none_buying]
    tab.click("See the buyers")
    expect tab.texts(css(".card h2, .card .badge")) == ["Jati Mulya", "No longer buying"]
  })
}

test "what the screens say of the buyers is true, however many there are and have stopped"
    with test_tabs {
  play(() => {
    village = Village { grower: member("sri"), grader: member("joko", :grader), buyer_id: "" }
    _ = village.graded_log(:a)
    tab = village.grower.open_tab("/")
    (buying, stopped) = (each(0..=1), each(0..=2))
    for i in 0..buying + stopped {
      id = village.grader.send(Server.buyers.add(named("Mill {i}")))
      if i < stopped { stop_buying(village.grader, id, "Mill {i}") }
    }

    wait(15s)
    no_buyers = "There are no buyers yet. A grader or the manager adds them."
    expect tab.texts(css(".empty")) == match (buying, stopped) {
      (0, 0) => [no_buyers]
      (0, _) => [none_buying]
      else => []
    }

    tab.click("Buyers")
    expect tab.is_visible(no_buyers) == (buying + stopped == 0)
  })
}

test "the workings show each grade's part, and lead on to recording the sale" with test_tabs {
  play(() => {
    tab = village_with_history().grower.open_tab("/")
    tab.click("How this was worked out for Raja Kayu")
    card: Text = `.bid[aria-label="Raja Kayu"] .workings`
    expect tab.texts(css("{card} span, {card} small, {card} strong")) == [
      "A",
      "2 logs, listed at Rp 1,000,000",
      "Of 2 like this, they graded 50% as A and 50% as C.",
      "Rp 700,000",
      "B",
      "1 log, listed at Rp 400,000",
      "Of 1 like this, they graded 100% as D.",
      "Rp 100,000",
    ]

    tab.click("Record a sale to Raja Kayu")
    tab.click("Sold log 6 as A")
    tab.click("Record sale of 1 log")
    expect tab.title() == "Sale to Raja Kayu"
  })
}

test "a grower tries a load before it's graded, and nothing is saved" with test_tabs {
  play(() => {
    _ = village_with_history()
    budi = member("budi")
    tab = budi.open_tab("/")
    tab.type("Diameter (cm)", "25")
    tab.type("Length (cm)", "204")
    tab.type("Likely grade", "A")
    tab.type("How many", "10")
    tab.click("Add to the load")
    expect tab.is_visible("10 logs, 1.000\u{a0}m³")
    expect tab.texts(css(".probable")) == ["Rp 4,000,000", "Rp 3,500,000"]

    tab.type("Diameter (cm)", "35")
    tab.click("Add to the load")
    expect tab.count(css("small", text: "They have no price for large logs.")) == 2
    tab.click("Take out 10 logs of 35 × 204\u{a0}cm")
    expect tab.count(css(".bid")) == 2 and budi.send(Server.logs.mine()).is_empty()
  })
}

test "the workings can be read on a phone" with test_tabs {
  play(() => {
    village = Village()
    _ = village.sell([(:a, :a), (:a, :c)])
    _ = village.graded_log(:a)
    tab = village.grower.open_tab("/")
    tab.resize(360, 740)
    tab.click("How this was worked out for Jati Mulya")
    expect not tab.overflows_horizontally(css(".workings small"))
  })
}

// ## Haulage

test "cards go by take-home, while the headline and the old badges are about payment"
    with test_tabs {
  play(() => {
    tab = Market().grower.open_tab("/")
    expect tab.texts(card_figures) == [
      "Jati Mulya", "Best take-home",
      "Rp 2,900,000", "Haulage Rp 50,000", "Take-home Rp 2,850,000",
      "Raja Kayu", "Best payment", "Best price list",
      "Rp 2,930,000", "Haulage Rp 280,000", "Take-home Rp 2,650,000",
    ]
    expect tab.texts(css(".finding h2, .finding p")) == [
      "This time, the best price list holds up",
      "Even after their grading, nobody with an estimate beats Raja Kayu.",
      "Jati Mulya leaves Rp 200,000 more after haulage than Raja Kayu.",
    ]
    expect tab.texts(css(".no-estimate a")) == ["Sumber Baru"]
    expect not tab.has_text(css("main"), "hasn't been entered")
  })
}

test "a card says when haulage hasn't been entered, and its take-home may be negative"
    with test_tabs {
  play(() => {
    village = Village()
    _ = (village.sell([(:c, :c)]), village.graded_log(:c))
    tab = village.grower.open_tab("/")
    expect tab.texts(card_figures)
      == ["Jati Mulya", "Rp 200,000", "Haulage Rp 0", "Take-home Rp 200,000"]
    expect tab.has_text(css(".bid"), "Haulage hasn't been entered, so it counts as nothing.")

    enter_haulage(village.grader, village.buyer_id, 250_000, 0)
    wait(15s)
    expect tab.texts(card_figures)
      == ["Jati Mulya", "Rp 200,000", "Haulage Rp 250,000", "Take-home −Rp 50,000"]
    expect not tab.has_text(css(".bid"), "hasn't been entered")
  })
}

test "haulage is rounded down for each log, and leaves receipts and old prices as they were"
    with test_tabs {
  play(() => {
    market = Market()
    wait(24h * 61)
    (sri, joko) = (signed_in("sri"), signed_in("joko"))
    receipts = sri.send(Server.receipts.list()).map(it => sri.send(Server.receipts.one(it.id)))
    form = joko.open_tab("/buyers/{market.jati}/haulage")
    form.type("Rupiah for each cubic meter", "33.333")
    form.click("Save")
    if each(false, true) {
      kill()
      start([])
    }

    tab = sri.open_tab("/")
    expect tab.texts(card_figures)[..5] == [
      "Jati Mulya",
      "Best take-home",
      "Rp 2,900,000",
      "Haulage Rp 79,997",
      "Take-home Rp 2,820,003",
    ]
    for label in ["Jati Mulya", "Part for Jati Mulya"] {
      expect tab.has_text(css(".card[aria-label=\"{label}\"]"), "These prices are from Mar 1, 2027")
    }

    expect receipts.map(it => sri.send(Server.receipts.one(it.summary.id))) == receipts
  })
}
