import tasks
import test_tabs { css }
import server/scenarios
import ../share/grades
import ../share/pattern { Counts, Pattern }
import ../share/timber { Measures }
import ./grading
import ./helpers/accounts { member }
import ./helpers/screens { Interruption, interrupt, table_rows }
import ./helpers/village {
  Village, a_as_b, give_grade, regraded_village, seen_at, seen_sale, sold_as, verdict_on,
}
import ./logs
import ./main { play }
import ./selling
import ../share/prices

with scenarios

const as_recorded = Correction { verdicts: [verdict_on(1, :a, :b)], paid: none }

test "a grower corrects a buyer's grade and adds the payment, and the record follows"
    with test_tabs {
  play(() => {
    village = Village()
    tab = village.grower.open_tab("/sales/{village.sell([(:a, :b), (:a, :d)])}")
    tab.click("Edit grades or payment")
    tab.click("Sold log 2 as A")
    tab.type("Rupiah paid", "650000")
    tab.click("Save")
    expect tab.texts(css(".stats dd"))
      == ["1 of 2", "Rp 800,000", "Rp 700,000", "−Rp 100,000", "Rp 650,000"]
    expect village.learned() == Pattern { a: Counts { a: 1, b: 1 } }
  })
}

test "a sale has the grade of the last minute of its day, and a correction keeps that"
    with test_tabs {
  play(() => {
    village = Village()
    number = village.graded_log(:a)
    scenarios.wait(31h + 59m)  // It's 23:59 on the second of March in Java.
    give_grade(village.grader, number, :b)
    scenarios.wait(2m)
    give_grade(village.grader, number, :d)
    tab = village.grower.open_tab("/sales/new?buyer={village.buyer_id}")
    tab.type("Day of the sale", "2027-03-02")
    tab.click("Sold log 1 as B")
    tab.click("Record sale of 1 log")
    expect tab.texts(css("td .grade-mark")) == ["B", "B"] and tab.is_visible("0 of 1")

    tab.click("Edit grades or payment")
    expect tab.is_visible("Our grade: B")
    tab.click("Sold log 1 as C")
    tab.click("Save")
    expect tab.texts(css("td .grade-mark")) == ["B", "C"]
    expect tab.texts(css(".stats dd"))[..3] == ["1 of 1", "Rp 300,000", "Rp 200,000"]
    expect village.learned() == Pattern { b: Counts { c: 1 } }
  })
}

test "a grower changes a payment, or clears it" {
  play(() => {
    village = Village()
    id = village.sell([(:a, :b)], paid: 290_000)
    paid: prices.Amount? = each(some(310_000), none)
    change =
      Edit.of(Correction { ..as_recorded, paid: 290_000 }, Correction { ..as_recorded, paid })
    _ = village.grower.send(Server.corrections.correct(id, change))
    expect village.grower.send(Server.receipts.one(id)).summary.paid == paid
  })
}

test "a correction can't change our grade or the size, or bring in another log" {
  play(() => {
    village = Village()
    id = village.sell([(:a, :b)])
    for verdict in [
      verdict_on(1, :b, :b),
      Verdict { ..verdict_on(1, :a, :b), regraded_to: grades.Grade.b },
      verdict_on(1, :a, :b, Measures { diameter: 25, length: 100 }),
      verdict_on(village.graded_log(:a), :a, :b),
    ] {
      change = Edit.of(as_recorded, Correction { verdicts: [verdict], paid: none })
      expect village.grower.send(Server.corrections.correct(id, change)) fails e
        and e.message == "Only the buyer's grades and the payment can be corrected."
    }
  })
}

test "a correction can't drop a log, add one or change their order" {
  play(() => {
    village = Village()
    id = village.sell([(:a, :b), (:a, :b)])
    (first, second) = (verdict_on(1, :a, :b), verdict_on(2, :a, :b))
    saved = Correction { verdicts: [first, second], paid: none }
    verdicts: List<Verdict> = each([first], [first, second, second], [second, first])
    change = Edit.of(saved, Correction { verdicts, paid: none })
    expect village.grower.send(Server.corrections.correct(id, change)) fails e
      and e.message == "Only the buyer's grades and the payment can be corrected."
  })
}

test "only its grower corrects a sale, and only they or the manager cancel it" {
  play(() => {
    village = Village()
    id = village.sell([(:a, :b)])
    correcting = Server.corrections.correct(id, Edit.of(as_recorded, as_recorded))
    canceling = Server.corrections.cancel(seen_sale(village.grower, id))
    expect member("dewi", :manager).send(correcting) fails e and e.kind is :forbidden
    for outsider in [member("budi"), village.grader] {
      expect outsider.send(correcting) fails e and e.kind is :not_found
      expect outsider.send(canceling) fails e and e.kind is :not_found
    }
  })
}

test "a canceled sale stops counting, and its log can be sold again but not regraded" {
  play(() => {
    village = Village()
    id = village.sell([(:a, :b)])
    canceling = Server.corrections.cancel(seen_sale(village.grower, id))
    village.grower.send(canceling)
    expect village.learned() == Pattern {}
    expect village.grader.send(Server.grading.yard()).map(it => it.facts.number) == [1]
    expect give_grade(village.grader, 1, :b) fails e and e.message.contains("can't be changed")

    // A screen that still shows the first sale can't reach the log in the second.
    _ = village.grower.send(Server.selling.record([a_as_b(1)], village.terms()))
    expect village.grower.send(canceling) fails e and e.message == "That sale has been canceled."
    correcting = Server.corrections.correct(id, Edit.of(as_recorded, as_recorded))
    expect village.grower.send(correcting) fails e and e.message == "That sale has been canceled."
    expect village.learned() == Pattern { a: Counts { b: 1 } }
  })
}

test "a grower sees that the manager has canceled their sale" with test_tabs {
  play(() => {
    village = Village()
    office = member("dewi", :manager).open_tab("/sales/{village.sell([(:a, :b)])}")
    expect not office.is_visible("Edit grades or payment")
    office.click("Cancel sale")
    office.click("Cancel it")

    tab = village.grower.open_tab("/sales")
    expect table_rows(tab, "Sales") == ["Jati Mulya (canceled) | Mar 1, 2027 | 0 | 0 | – | –"]
    tab.click("Jati Mulya")
    expect tab.has_text(css(".alert"), "dewi canceled this sale")
  })
}

test "a canceled sale goes on listing its logs, even once they're sold again" with test_tabs {
  play(() => {
    (village, dewi) = (regraded_village(), member("dewi", :manager))
    log = seen_at(sold_as(1, :a, :c), 2, :c)
    id = village.grower.send(Server.selling.record([log], village.terms(2)))
    tab = village.grower.open_tab("/sales/{id}")
    tab.click("Cancel sale")
    tab.click("Cancel it")
    listed: List<Text> = ["Log 1 | 25 × 204 cm | A | C"]
    expect table_rows(tab, "Logs in the canceled sale") == listed
    expect tab.count(css(".stats")) == 0 and not tab.has_text(css("main"), "Rp")
    expect village.learned() == Pattern {}
    expect village.grower.send(Server.logs.ready()).map(it => (it.number, it.grade)) == [(1, :c)]
    expect give_grade(village.grader, 1, :a) fails e and e.kind is :forbidden

    _ = village.grower.send(
      Server.selling.record([seen_at(sold_as(1, :c, :d), 2, :c)], village.terms(3))
    )
    expect village.learned() == Pattern { c: Counts { d: 1 } }
    tab.close()
    scenarios.kill()
    scenarios.start([])
    for reader in [village.grower, dewi] {
      expect table_rows(reader.open_tab("/sales/{id}"), "Logs in the canceled sale") == listed
    }

    for outsider in [village.grader, member("budi")] {
      expect outsider.open_tab("/sales/{id}").texts(css("h1, td")) == ["That sale can't be found."]
    }
  })
}

test "a screen that's behind can't cancel or overwrite a sale that has since been corrected" {
  play(() => {
    (village, dewi) = (Village(), member("dewi", :manager))
    id = village.sell([(:a, :b)])
    canceling = Server.corrections.cancel(seen_sale(dewi, id))
    regraded = Correction { verdicts: [verdict_on(1, :a, :a)], paid: none }
    _ = village.grower.send(Server.corrections.correct(id, Edit.of(as_recorded, regraded)))

    expect dewi.send(canceling) fails e and e.code == "changed_elsewhere"
    paying = Edit.of(as_recorded, Correction { ..as_recorded, paid: 1 })
    expect village.grower.send(Server.corrections.correct(id, paying)) fails e
      and e.code == "changed_elsewhere"
  })
}

test "of a correction and two cancellations that race, just one is saved" {
  play(() => {
    (village, dewi) = (Village(), member("dewi", :manager))
    id = village.sell([(:a, :b)])
    regraded = Correction { verdicts: [verdict_on(1, :a, :d)], paid: none }
    racers = [
      village.grower.new_call(Server.corrections.correct(id, Edit.of(as_recorded, regraded))),
      village.grower.new_call(Server.corrections.cancel(seen_sale(village.grower, id))),
      dewi.new_call(Server.corrections.cancel(seen_sale(dewi, id))),
    ]
    replies = simulate(only: [], () => tasks.map_index(racers.size, i => racers[i].send()))
    [winner] = [0, 1, 2].filter(i => replies[i].status() == 200) else panic("not just one won")
    cancelers: [Text?] = [none, "sri", "dewi"]
    expect village.grower.send(Server.receipts.one(id)).summary.canceled_by == cancelers[winner]
    expect village.learned().a == if winner == 0 { Counts { d: 1 } } else { Counts {} }
  })
}

test "a manager's screen that's behind can't cancel a sale whose false grade has been put right"
    with test_tabs {
  play(() => {
    village = Village()
    measures = Measures { diameter: 40, length: 200 }  // The buyer has no price for this size.
    log = village.log_to_sell(:a, :d, measures)
    id = village.grower.send(Server.selling.record([log], village.terms()))
    wrong = Correction { verdicts: [verdict_on(1, :a, :d, measures)], paid: none }
    right = verdict_on(1, :a, :b, measures)
    office = member("dewi", :manager).open_tab("/sales/{id}")
    office.click("Cancel sale")
    office.set_network(:late_request(2s))
    office.click("Cancel it")
    correcting = Edit.of(wrong, Correction { verdicts: [right], paid: none })
    _ = village.grower.send(Server.corrections.correct(id, correcting))
    scenarios.wait(10s)
    expect village.learned() == Pattern { a: Counts { b: 1 } }
  })
}

test "a sale is canceled just if each of its logs has the buyer's grade that the canceler saw" {
  play(() => {
    (village, dewi) = (Village(), member("dewi", :manager))
    id = village.sell([(:a, :a), (:a, :b)])
    canceling = Server.corrections.cancel(seen_sale(dewi, id))
    was = Correction { verdicts: [verdict_on(1, :a, :a), verdict_on(2, :a, :b)], paid: none }
    verdicts = [
      verdict_on(1, :a, each(grades.Grade.all)),
      verdict_on(2, :a, each(grades.Grade.all)),
    ]
    _ = village.grower.send(Server.corrections.correct(id, Edit.of(was, Correction {
      ..was,
      verdicts,
    })))

    _ = dewi.post_call(canceling)
    expect (village.learned() == Pattern {}) == (verdicts == was.verdicts)
  })
}

test "a correction is saved as it was entered, however the grower was interrupted" with test_tabs {
  play(() => {
    village = Village()
    id = village.sell([(:a, :b), (:a, :b)])
    tab = village.grower.open_tab("/sales/{id}")
    tab.click("Edit grades or payment")
    tab.click("Sold log 2 as D")
    tab.type("Rupiah paid", "390000")
    interrupt(tab, each(Interruption.reload, :address_again))  // No link is reached from a dialog.
    tab.click("Save")
    expect village.learned() == Pattern { a: Counts { b: 1, d: 1 } }
    expect village.grower.send(Server.receipts.one(id)).summary.paid == 390_000
  })
}

test "a correction that's canceled doesn't come back" with test_tabs {
  play(() => {
    village = Village()
    tab = village.grower.open_tab("/sales/{village.sell([(:a, :b)])}")
    tab.click("Edit grades or payment")
    tab.click("Sold log 1 as D")
    tab.click("Cancel")
    tab.reload()
    tab.click("Edit grades or payment")
    expect tab.attribute("Sold log 1 as B", "aria-pressed") == "true"
  })
}

test "a correction that's refused and then canceled leaves the sale as it was" with test_tabs {
  play(() => {
    village = Village()
    tab = village.grower.open_tab("/sales/{village.sell([(:a, :b)], paid: 290_000)}")
    tab.click("Edit grades or payment")
    tab.type("Rupiah paid", "1.5")
    tab.click("Sold log 1 as D")
    tab.click("Save")
    expect tab.is_visible("Write whole rupiah, as in 1.500.000, 1,500,000 or 1500000.")
    tab.click("Cancel")
    expect tab.texts(css(".stats dd"))[2..] == ["Rp 300,000", "−Rp 100,000", "Rp 290,000"]
    tab.click("Edit grades or payment")
    expect tab.attribute("Sold log 1 as B", "aria-pressed") == "true"
    expect tab.value("Rupiah paid") == "290000"
  })
}

test "one grower can't bury the manager in canceled sales" {
  set_time_limit(2m)
  play(() => {
    (village, dewi) = (Village(), member("dewi", :manager))
    recording = Server.selling.record([a_as_b(village.graded_log(:a))], village.terms())
    for _ in 0..101 {
      id = village.grower.send(recording)
      _ = village.grower.post_call(Server.corrections.cancel(seen_sale(village.grower, id)))
    }

    expect dewi.send(Server.receipts.list()).count(it => it.canceled_by is not none) == 100

    id = village.grower.send(Server.logs.one(1)).sale_id else panic("the last sale stands")
    expect village.grower.send(Server.corrections.cancel(seen_sale(village.grower, id))) fails e
      and e.message == "You've canceled too many sales. Ask the manager to cancel this one."
    expect dewi.send(Server.corrections.cancel(seen_sale(dewi, id))) succeeds
  })
}
