import calls { Edit }
import tasks
import test_tabs { css }
import server/scenarios { kill, start, wait }
import ../share/pattern { Counts, Pattern }
import ./grading
import ./helpers/accounts { member, sign_in_by_form }
import ./helpers/screens { Interruption, interrupt }
import ./helpers/village {
  Change, Village, a_as_b, give_grade, medium_log, regraded_village, seen_at, seen_log, sold_as,
}
import ./logs
import ./main { play }
import ./receipts

with scenarios

test "once a sale is recorded, the grader can't change its log, even after a restart" {
  play(() => {
    village = Village()
    _ = village.sell([(:a, :c)])
    kill()
    start([])
    joko = village.grader
    expect give_grade(joko, 1, :c) fails e
      and e.message == "A sale has been recorded for this log, so it can't be changed."
    expect joko.send(Server.logs.remove(seen_log(joko, 1))) fails e and e.kind is :forbidden
    shorter = Edit.of(medium_log, Measures { diameter: 25, length: 100 })
    expect joko.send(Server.logs.remeasure(1, shorter)) fails e and e.kind is :forbidden
    expect joko.send(Server.grading.yard()).is_empty()
  })
}

test "a sale with a mistake in it is refused whole, and says why" {
  play(() => {
    village = Village()
    _ = village.sell([(:a, :a)])
    (ready, regraded) = (village.graded_log(:a), village.graded_log(:c))
    ungraded = village.grower.send(Server.logs.add(medium_log, 1))[0]
    for (number, reason) in [
      (1, "That log has already been sold."),
      (ready, "That log has already been sold."),
      (regraded, "Log 3 has just been regraded. Check it, and save again."),
      (ungraded, "A log has to be graded before it's sold."),
      (99, "That log can't be found. It may have been removed."),
    ] {
      sale = Server.selling.record([a_as_b(ready), a_as_b(number)], village.terms())
      expect village.grower.send(sale) fails e and e.message == reason
    }

    expect village.grader.send(Server.grading.yard()).size == 3
  })
}

test "nobody records a sale of someone else's log" {
  play(() => {
    village = Village()
    sale = Server.selling.record([a_as_b(village.graded_log(:a))], village.terms())
    expect member("budi").send(sale) fails e and e.kind is :not_found
    expect village.grader.send(sale) fails e
      and e.message == "Only its grower can record a log's sale."
  })
}

test "a sale's day is from when its logs were graded until today in Java" {
  play(() => {
    village = Village()
    to_sell = [a_as_b(village.graded_log(:a))]
    expect village.grower.send(Server.selling.record(to_sell, village.terms(2))) fails e
      and e.message == "That day hasn't come yet."

    wait(9h)  // It's now the second in Java, and still the first in UTC.
    later = [a_as_b(village.graded_log(:a))]
    expect village.grower.send(Server.selling.record(later, village.terms(1))) fails e
      and e.message == "Log 2 hadn't been graded by that day."
    _ = village.grower.send(Server.selling.record(later, village.terms(2)))
    _ = village.grower.send(Server.selling.record(to_sell, village.terms(1)))
  })
}

test "a sale's day may be before a regrading, and it's saved only with both grades as they are" {
  play(() => {
    village = Village()
    number = village.graded_log(:c)
    wait(24h)
    give_grade(village.grader, number, :a)
    (ours, latest, point) = (each(Grade.a, :c), each(Grade.a, :b, :c), each(1, 2, 3))
    log = seen_at(sold_as(number, ours, :b), point, latest)
    recording = Server.selling.record([log], village.terms(1))
    if ours == :c and latest == :a and point == 2 {
      expect village.grower.send(recording) succeeds
    } else {
      expect village.grower.send(recording) fails e
        and e.message == "Log 1 has just been regraded. Check it, and save again."
    }
  })
}

test "of two sales and a regrading that race for one log, just one is saved" {
  play(() => {
    village = Village()
    number = village.graded_log(:a)
    racers = [
      village.grower.new_call(Server.selling.record([a_as_b(number)], village.terms())),
      village.grader.new_call(Server.grading.give(seen_log(village.grader, number), :b, "")),
      village.grower.new_call(Server.selling.record([a_as_b(number)], village.terms())),
    ]
    replies = simulate(only: [], () => tasks.map_index(racers.size, i => racers[i].send()))
    expect replies.count(reply => reply.status() == 200) == 1
  })
}

test "a sale is saved whole and once, even if the server crashes or its disk fails" {
  play(() => {
    village = Village()
    to_sell = [a_as_b(village.graded_log(:a)), a_as_b(village.graded_log(:a))]
    recording = Server.selling.record(to_sell, Terms { ..village.terms(), paid: 590_000 })
    same_call = village.grower.with_header("idempotency-key", "first-sale")
    _ = simulate(() => same_call.post_call(recording))
    _ = same_call.send(recording)
    [sale] = village.grower.send(Server.receipts.list()) else panic("there isn't just one sale")
    expect sale.log_count == 2 and sale.paid == 590_000
  })
}

// ## Through the page

test "a regrading while the sale's form is open doesn't turn a downgrade into a raise"
    with test_tabs {
  play(() => {
    village = Village()
    number = village.graded_log(:a)
    tab = village.grower.open_tab("/sales/new?buyer={village.buyer_id}")
    tab.click("Sold log 1 as B")
    give_grade(village.grader, number, :c)
    wait(10s)
    tab.click("Record sale of 1 log")
    expect village.grower.send(Server.receipts.list()).is_empty()
  })
}

test "the form shows the grade that will count, and follows the sale's day" with test_tabs {
  play(() => {
    village = regraded_village()
    tab = village.grower.open_tab("/sales/new?buyer={village.buyer_id}")
    shown = css(".list .grade-mark, .list small")
    reminder = "For 1 log, our grade on that day will count, and not the latest."
    tab.type("Day of the sale", "2027-02-28")
    expect tab.is_visible("It hadn't been graded by that day.")
    tab.type("Day of the sale", "2027-03-02")
    expect not tab.is_visible(reminder)
    tab.click("Sold log 1 as C")
    expect tab.texts(shown)
      == ["A", "25 × 204 cm", "Grade A will count. It was regraded C after that day."]
    expect tab.is_visible(reminder)

    tab.type("Day of the sale", "2027-03-03")
    expect tab.texts(shown) == ["C", "25 × 204 cm"] and not tab.is_visible(reminder)
    tab.click("Record sale of 1 log")
    expect tab.texts(css("td .grade-mark")) == ["C", "C"] and tab.is_visible("0 of 1")
    expect village.outlook_for(:a) == :never_bought([:a])
  })
}

test "a log that's regraded while the form is open is chosen again, and keeps its day's grade"
    with test_tabs {
  play(() => {
    village = regraded_village()
    tab = village.grower.open_tab("/sales/new?buyer={village.buyer_id}")
    tab.type("Day of the sale", "2027-03-02")
    tab.click("Sold log 1 as B")
    give_grade(village.grader, 1, each(Grade.a, :d))
    wait(10s)
    tab.click("Record sale of 1 log")
    expect tab.is_visible("Log 1 has just been regraded. Check it, and save again.")
    tab.click("Sold log 1 as B")
    tab.click("Record sale of 1 log")
    expect tab.texts(css("td .grade-mark")) == ["A", "B"]
  })
}

test "a payment can be typed as rupiah are written in Java" with test_tabs {
  play(() => {
    village = Village()
    _ = village.graded_log(:a)
    tab = village.grower.open_tab("/sales/new?buyer={village.buyer_id}")
    tab.click("Sold log 1 as B")
    tab.type("Rupiah paid, if you know yet", "1.500.000")
    tab.click("Record sale of 1 log")
    expect village.grower.send(Server.receipts.list()).map(it => it.paid) == [1_500_000]
  })
}

test "a sale is saved with just the logs that were chosen, as they were then, or not at all"
    with test_tabs {
  play(() => {
    village = Village()
    (first, chosen, left) = (village.graded_log(:a), village.graded_log(:a), village.graded_log(:a))
    tab = village.grower.open_tab("/sales/new?buyer={village.buyer_id}")
    for number in [first, chosen] { tab.click("Sold log {number} as D") }

    shorter = Measures { ..medium_log, length: 100 }
    change = each(Change.graded(:c), :remeasured(shorter), :removed, :sold)
    changed = each(chosen, left)
    has_page_heard = each(true, false)
    if has_page_heard {
      village.befall(changed, change)
      wait(10s)
      tab.click(css("form .primary"))
    } else {
      tab.set_network(:late_request(2s))
      tab.click(css("form .primary"))
      village.befall(changed, change)
      wait(10s)
    }

    saved = village.grower.send(Server.logs.one(first)).sale_id
      .map(id => village.grower.send(Server.receipts.one(id)).lines)
      .map(lines => lines.map(it => (it.number, it.measures, it.ours, it.theirs)))
    as_chosen = [first, chosen].map(number => (number, medium_log, Grade.a, Grade.d))
    expect saved == if changed == left { some(as_chosen) } else { none }
  })
}

test "a grower is shown which logs have changed, and records the sale once they've looked"
    with test_tabs {
  play(() => {
    village = Village()
    numbers = [village.graded_log(:a), village.graded_log(:a), village.graded_log(:a)]
    tab = village.grower.open_tab("/sales/new?buyer={village.buyer_id}")
    for number in numbers { tab.click("Sold log {number} as B") }
    village.befall(1, :graded(:c))
    village.befall(2, :removed)
    wait(10s)
    expect tab.texts(css(".list .warning")) == [
      "It has been sold or removed since you chose it.",
      "It was grade A, 25 × 204 cm, when you chose B. Choose again.",
    ]

    tab.click("Sold log 1 as B")
    tab.click("Leave it out: log 2")
    expect tab.count(css(".list .warning")) == 0
    tab.click("Record sale of 2 logs")
    expect village.learned() == Pattern { a: Counts { b: 1 }, c: Counts { b: 1 } }
  })
}

test "the buyer's grades that a grower has chosen are still there after a reload" with test_tabs {
  play(() => {
    village = Village()
    _ = village.graded_log(:a)
    tab = village.grower.open_tab("/sales/new?buyer={village.buyer_id}")
    tab.click("Sold log 1 as B")
    tab.reload()
    expect tab.attribute("Sold log 1 as B", "aria-pressed") == "true"
  })
}

test "a sale is saved as it was entered, wherever and however the grower was interrupted"
    with test_tabs {
  play(() => {
    village = Village()
    _ = (village.graded_log(:a), village.graded_log(:b))
    wait(24h)
    tab = village.grower.open_tab("/sales/new")
    (interruption, after) = (each(Interruption.all), each(0..5))
    for step in 0..5 {
      match step {
        0 => tab.type("Buyer", "Jati Mulya")
        1 => tab.click("Sold log 1 as C")
        2 => tab.type("Day of the sale", "2027-03-01")
        3 => tab.click("Sold log 2 as D")
        else => tab.type("Rupiah paid, if you know yet", "280000")
      }

      if step == after { interrupt(tab, interruption) }
    }

    tab.click(css("form .primary"))
    sales = village.grower.send(Server.receipts.list())
    expect sales.map(it => (it.buyer_id, it.day, it.worth?.by_theirs, it.paid))
      == [(village.buyer_id, village.terms(1).day, some(300_000), some(280_000))]
  })
}

test "a half-entered sale can be finished the next day, and keeps its own day" with test_tabs {
  play(() => {
    village = Village()
    _ = (village.graded_log(:a), village.graded_log(:a))
    earlier = village.grower.open_tab("/sales/new?buyer={village.buyer_id}")
    earlier.click("Sold log 1 as B")
    earlier.close()
    wait(24h)
    tab = village.grower.open_tab("/sales/new")
    tab.click("Continue here")
    tab.click("Record sale of 1 log")
    expect village.grower.send(Server.receipts.list()).map(it => it.day) == [village.terms(1).day]

    tab.visit("/sales/new")
    expect tab.is_visible("Record sale of 0 logs") and not tab.is_visible("Discard")
  })
}

test "signing out takes a half-entered sale's payment off the device" with test_tabs {
  play(() => {
    village = Village()
    _ = village.graded_log(:a)
    tab = village.grower.open_tab("/sales/new")
    tab.type("Rupiah paid, if you know yet", "280000")
    tab.click("Account")
    tab.click("Sign out")
    sign_in_by_form(tab, "sri", "a-password")
    tab.visit("/sales/new")
    expect tab.is_visible("Record sale of 0 logs") and not tab.screen().contains("280000")
  })
}
