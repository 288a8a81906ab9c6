import calls { Edit }
import tasks
import test_tabs { css }
import server/scenarios
import ../share/timber { Measures }
import ./account
import ./helpers/accounts { invited, member, seen_as, signed_in }
import ./helpers/screens { table_rows }
import ./helpers/village { give_grade, medium_log, seen_log }
import ./logs
import ./main { play }
import ./people

with scenarios

test "a grower can't grade, and nor can the manager" {
  play(() => {
    (sri, dewi) = (member("sri"), member("dewi", :manager))
    _ = sri.send(Server.logs.add(medium_log, 1))
    for client in [sri, dewi] {
      expect give_grade(client, 1, :a) fails e
        and e.message == "Only a grader can give the cooperative's grade."
    }
  })
}

test "a grader can't grade a log of their own, but another grader can" {
  play(() => {
    (joko, tari) = (member("joko", :grader), member("tari", :grader))
    _ = joko.send(Server.logs.add(medium_log, 1))
    expect give_grade(joko, 1, :a) fails e and e.message.contains("your own log")
    give_grade(tari, 1, :c)
    expect joko.send(Server.logs.remove(seen_log(joko, 1))) fails e and e.kind is :forbidden
  })
}

test "once a log is graded, only a grader can remeasure or remove it" {
  play(() => {
    (sri, joko) = (member("sri"), member("joko", :grader))
    _ = sri.send(Server.logs.add(medium_log, 1))
    give_grade(joko, 1, :d)
    longer = Server.logs.remeasure(1, Edit.of(medium_log, Measures { diameter: 25, length: 300 }))
    expect sri.send(longer) fails e and e.message.contains("ask a grader")
    expect sri.send(Server.logs.remove(seen_log(sri, 1))) fails e and e.kind is :forbidden

    expect joko.send(longer).length == 300
    joko.send(Server.logs.remove(seen_log(joko, 1)))
    expect sri.send(Server.logs.mine()).is_empty()
  })
}

test "a grower can't find another's log" {
  play(() => {
    (sri, budi) = (member("sri"), member("budi"))
    _ = sri.send(Server.logs.add(medium_log, 1))
    expect budi.send(Server.logs.one(1)) fails e and e.kind is :not_found
    expect budi.send(Server.logs.remove(seen_log(sri, 1))) fails e and e.kind is :not_found
    remeasuring = Server.logs.remeasure(1, Edit.of(medium_log, medium_log))
    expect budi.send(remeasuring) fails e and e.kind is :not_found
    expect budi.send(Server.grading.yard()) fails e and e.kind is :forbidden
  })
}

test "of two graders who grade one log at once, one is told that it has changed" {
  play(() => {
    (sri, graders) = (member("sri"), [member("joko", :grader), member("tari", :grader)])
    _ = sri.send(Server.logs.add(medium_log, 1))
    seen = seen_log(sri, 1)
    replies = tasks.map_index(2, i => graders[i].post_call(Server.grading.give(seen, :b, "")))
    expect replies.count(reply => reply.contains("changed since you saw it")) == 1
    expect sri.send(Server.logs.one(1)).grades_newest_first.size == 1
  })
}

test "giving the same grade again is recorded only if it has a note" {
  play(() => {
    (sri, joko) = (member("sri"), member("joko", :grader))
    _ = sri.send(Server.logs.add(medium_log, 1))
    for note in ["", " ", "Looked again"] { give_grade(joko, 1, :b, note) }
    expect sri.send(Server.logs.one(1)).grades_newest_first.map(it => it.note)
      == ["Looked again", ""]
  })
}

test "one grower can't bury the grader in logs" {
  play(() => {
    (sri, joko) = (member("sri"), member("joko", :grader))
    for _ in 0..25 { _ = sri.post_call(Server.logs.add(medium_log, 100)) }
    expect joko.send(Server.account.me()).logs_to_grade == 2_000

    // Nobody else is held up, and each grade makes room for one more.
    expect member("budi").send(Server.logs.add(medium_log, 100)) succeeds
    give_grade(joko, 1, :a)
    expect sri.send(Server.logs.add(medium_log, 2)) fails e
      and e.message == "Only 2,000 of your logs can wait for a grade. Have some graded first."
    expect sri.send(Server.logs.add(medium_log, 1)) == [2_101]
  })
}

// ## Through the page

test "a grader works through the queue, and the grower sees the grade" with test_tabs {
  play(() => {
    (sri, joko) = (member("sri"), member("joko", :grader))
    _ = sri.send(Server.logs.add(medium_log, 2))
    _ = joko.send(Server.logs.add(medium_log, 1))
    tab = joko.open_tab("/")
    tab.click("You have 2 logs to grade.")
    expect tab.texts(css(".card h2, .card a")) == ["sri", "Log 1", "Log 2", "joko", "Log 3"]
    expect not tab.is_visible("Grade log 3 as A")

    tab.click("Grade log 2 as B")
    expect tab.attribute("Grade log 2 as B", "aria-pressed") == "true"
    expect tab.is_visible("Waiting (2)")
    tab.click("Graded, not sold (1)")
    expect table_rows(tab, "Logs") == ["Log 2 | sri | B | 25 × 204 cm | 0.100 m³"]
    expect table_rows(sri.open_tab("/logs"), "Logs") == [
      "Log 2 | Ready to sell | B | 25 × 204 cm | 0.100 m³",
      "Log 1 | Waiting for the grader | – | 25 × 204 cm | 0.100 m³",
    ]
  })
}

test "a grower sees that a grade was changed and why, and can't change it" with test_tabs {
  play(() => {
    (sri, joko) = (member("sri"), member("joko", :grader))
    _ = sri.send(Server.logs.add(medium_log, 1))
    give_grade(joko, 1, :a, note: "Very clean")
    yard = joko.open_tab("/grading")
    yard.type("Log number", "1")
    yard.click("Find")
    yard.click("D: Cracked, hollow or badly bent")
    yard.type("Note for the grower", "Hollow at the foot")
    yard.click("Save grade")

    tab = sri.open_tab("/logs/1")
    expect tab.texts(css(".list .grade-mark, .list .badge")) == ["D", "A", "Replaced"]
    expect tab.has_text(css(".list"), "Hollow at the foot") and tab.is_visible("joko, Mar 1, 2027")
    expect tab.count(css("main button")) == 0
  })
}

test "a grade from a screen that's behind doesn't replace another grader's unseen" with test_tabs {
  play(() => {
    (sri, tari) = (member("sri"), member("tari", :grader))
    _ = sri.send(Server.logs.add(medium_log, 1))
    tab = member("joko", :grader).open_tab("/grading")
    tab.set_network(:late_request(2s))
    tab.click("Grade log 1 as A")
    give_grade(tari, 1, :c)
    scenarios.wait(10s)
    expect tab.has_text(css("body"), "changed since")
    expect tab.attribute("Grade log 1 as C", "aria-pressed") == "true"
  })
}

test "a grader who has been made a grower can't grade from the screen that's still open"
    with test_tabs {
  play(() => {
    (sri, (joko, joko_id)) = (member("sri"), invited("joko", :grader))
    _ = sri.send(Server.logs.add(medium_log, 1))
    tab = joko.open_tab("/grading")
    tab.set_network(:late_request(2s))
    tab.click("Grade log 1 as A")
    signed_in("admin").send(Server.people.set_role(seen_as(joko_id, :grader), :grower))
    scenarios.wait(10s)
    expect sri.send(Server.logs.one(1)).grades_newest_first.is_empty()
  })
}

test "a grade is dated by the day in Java, wherever it's read" with test_tabs {
  play(() => {
    (sri, joko) = (member("sri"), member("joko", :grader))
    _ = sri.send(Server.logs.add(medium_log, 1))
    scenarios.wait(9h)  // It's now the second in Java, and still the first in the tab's zone.
    give_grade(joko, 1, :a)
    expect sri.open_tab("/logs/1").is_visible("joko, Mar 2, 2027")
  })
}
