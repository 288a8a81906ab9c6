import test_tabs { css }
import server/scenarios
import ./helpers/accounts { member }
import ./helpers/screens { table_rows }
import ./helpers/village {
  Village, a_as_b, add_buyer, give_grade, seen_at, stop_buying, usual_prices,
}
import ./main { play }
import ./selling

with scenarios

test "a buyer's record counts every grower's sales to them, and nothing else" with test_tabs {
  play(() => {
    village = Village()
    budi = member("budi")
    _ = village.sell([(:a, :a), (:a, :c), (:c, :b)])
    _ = Village { ..village, grower: budi }.sell([(:a, :c), (:a, :b)])
    _ = village.graded_log(:d)
    fair_id = add_buyer(village.grader, "Wana Adil", usual_prices)
    _ = Village { ..village, buyer_id: fair_id }.sell([(:b, :b)])
    _ = add_buyer(village.grader, "Baru", usual_prices)

    tab = budi.open_tab("/buyers")
    expect tab.texts(css(".card h2")) == ["Wana Adil", "Jati Mulya", "Baru"]
    expect tab.texts(css(".headline")) == ["0% of 1 log downgraded", "60% of 5 logs downgraded"]
    tab.click("Jati Mulya")
    expect tab.texts(css(".legend small")) == ["3 downgraded", "1 kept", "1 raised"]
    expect tab.attribute(css(".bar .shift-down"), "style") == "flex-grow: 3;"
    expect table_rows(tab, "Their grades for each of ours") == [
      "A | 4 | 25% (1) | 25% (1) | 50% (2) | –",
      "B | 0 | – | – | – | –",
      "C | 1 | – | 100% (1) | – | –",
      "D | 0 | – | – | – | –",
    ]
  })
}

test "each ribbon runs from our grade to theirs, as thick as its share of the logs" with test_tabs {
  play(() => {
    village = Village()
    _ = village.sell([(:a, :a), (:a, :c), (:a, :c), (:b, :c), (:c, :b)])
    tab = village.grower.open_tab("/buyers/{village.buyer_id}")

    // Each log is 30 thick, and so is each gap. The first grade starts at 44.
    expect tab.count(css(".ribbon")) == 4
    expect tab.attribute(css(".ribbon.shift-down:nth-of-type(2)"), "d")
      == "M42 74 C200 74 200 164 358 164 V224 C200 224 200 134 42 134 Z"
    expect tab.attribute(css(".ribbon.shift-down:nth-of-type(3)"), "d")
      == "M42 164 C200 164 200 224 358 224 V254 C200 254 200 194 42 194 Z"
    expect tab.attribute(css(".ribbon.shift-up"), "d")
      == "M42 224 C200 224 200 104 358 104 V134 C200 134 200 254 42 254 Z"
  })
}

test "a buyer of fewer than ten logs isn't ranked above a known one" with test_tabs {
  play(() => {
    village = Village()
    _ = village.sell(List.filled(9, (Grade.a, Grade.a)))
    known_id = add_buyer(village.grader, "Raja Kayu", usual_prices)
    _ = Village { ..village, buyer_id: known_id }.sell(List.filled(10, (Grade.a, Grade.b)))
    expect village.grower.open_tab("/buyers").texts(css(".card h2, .card .badge"))
      == ["Raja Kayu", "Jati Mulya", "Too soon to judge"]
  })
}

test "a log counts under the grade that it had when it was sold, and not an earlier one" {
  play(() => {
    village = Village()
    number = village.graded_log(:c)
    give_grade(village.grader, number, :a)
    _ = village.grower.send(
      Server.selling.record([seen_at(a_as_b(number), 2, :a)], village.terms())
    )
    expect village.learned() == Pattern { a: Counts { b: 1 } }
  })
}

test "a buyer who no longer buys is listed last, however fair they were" with test_tabs {
  play(() => {
    village = Village()
    _ = village.sell(List.filled(10, (Grade.a, Grade.a)))
    _ = add_buyer(village.grader, "Raja Kayu", usual_prices)
    stop_buying(village.grader, village.buyer_id, "Jati Mulya")
    expect village.grower.open_tab("/buyers").texts(css(".card h2")) == ["Raja Kayu", "Jati Mulya"]
  })
}
