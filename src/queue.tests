// The grader's queue, while other people work on its logs.
import test_tabs { BoundingBox, BrowserTab, css }
import server/scenarios { TestClient, wait }
import ../share/grades { Grade }
import ../share/timber { Measures }
import ./corrections
import ./grading
import ./helpers/accounts { member, signed_in }
import ./helpers/village {
  Change, Village, a_as_b, give_grade, medium_log, seen_log, seen_sale, sold_as,
}
import ./logs
import ./main { play }
import ./selling

with scenarios, test_tabs

// The window is tall enough that no press scrolls it.
fn open_queue(grader: TestClient, width: Int = 360) -> BrowserTab {
  tab = grader.open_tab("/grading")
  tab.resize(width, 1_600)
  tab
}

// Presses whatever is now where `box` was.
fn press_at(tab: BrowserTab, box: BoundingBox) {
  tab.point_at(css("html"), box.x + box.width / 2.0, box.y + box.height / 2.0)
  tab.pointer_down()
  tab.pointer_up()
  wait(2s)
}

fn grades_of(client: TestClient) -> List<Grade?> {
  client.send(Server.logs.mine()).map(it => it.facts.grade)
}

const rows = ".card li"

test "a log that's graded, removed or sold elsewhere keeps its row until the queue is reopened" {
  play(() => {
    village = Village()
    sri = village.grower
    _ = sri.send(Server.logs.add(medium_log, 4))
    tab = open_queue(member("tono", :grader))
    (second, fourth) = (tab.bounding_box("Grade log 2 as D"), tab.bounding_box("Grade log 4 as D"))
    give_grade(village.grader, 1, :a)
    wait(2s)
    press_at(tab, second)
    expect grades_of(sri) == [some(Grade.a), some(Grade.d), none, none]
    expect tab.attribute("Grade log 1 as A", "aria-pressed") == "true"

    sri.send(Server.logs.remove(seen_log(sri, 3)))
    _ = sri.send(Server.selling.record([a_as_b(1)], village.terms()))
    wait(2s)
    expect tab.texts(css(rows)) == [
      "Log 1 Gone: it has been sold or removed.",
      "Log 2 25 × 204 cm · 0.100 m³ A B C D",
      "Log 3 Gone: it has been sold or removed.",
      "Log 4 25 × 204 cm · 0.100 m³ A B C D",
    ]
    expect tab.bounding_box("Grade log 4 as D") == fourth

    match each(0..3) {
      0 => tab.reload()
      1 => for name in ["My logs", "Grading"] { tab.click(name) }
      else => for name in ["Graded, not sold (1)", "Waiting (1)"] { tab.click(name) }
    }

    expect tab.texts(css(rows)) == ["Log 4 25 × 204 cm · 0.100 m³ A B C D"]
  })
}

test "a gone log whose sale is canceled shows its locked grade, to a grader and to the manager" {
  play(() => {
    village = Village()
    sri = village.grower
    _ = sri.send(Server.logs.add(medium_log, 2))
    (jokos, managers) = (open_queue(village.grader), open_queue(signed_in("admin")))
    size = "25 × 204 cm · 0.100 m³"
    expect managers.texts(css(rows)) == [1, 2].map(it => "Log {it} {size} Not yours to grade")

    jokos.click("Grade log 1 as B")
    id = sri.send(Server.selling.record([sold_as(1, :b, :b)], village.terms()))
    wait(2s)
    expect jokos.texts(css(rows))[0] == "Log 1 Gone: it has been sold or removed."

    sri.send(Server.corrections.cancel(seen_sale(sri, id)))
    wait(2s)
    for tab in [jokos, managers] {
      expect tab.texts(css(rows))[0] == "Log 1 {size} B"
      expect tab.count(css("{rows}:first-child button")) == 0
    }

    jokos.click("Grade log 2 as C")
    expect grades_of(sri) == [some(Grade.b), some(Grade.c)]
  })
}

test "a new log joins the end of the queue, and can be graded there" {
  play(() => {
    (sri, budi) = (member("sri"), member("budi"))
    _ = (sri.send(Server.logs.add(medium_log, 2)), budi.send(Server.logs.add(medium_log, 3)))
    tab = open_queue(member("joko", :grader))
    fourth = tab.bounding_box("Grade log 4 as D")
    _ = sri.send(Server.logs.add(medium_log, 1))
    wait(2s)
    press_at(tab, fourth)
    expect grades_of(budi) == [none, some(Grade.d), none]

    tab.click("Grade log 6 as B")
    expect grades_of(sri) == [none, none, some(Grade.b)]
    headings = css(".card h2, .card a")
    expect tab.texts(headings)
      == ["sri", "Log 1", "Log 2", "budi", "Log 3", "Log 4", "Log 5", "sri", "Log 6"]

    _ = sri.send(Server.logs.add(medium_log, 1))
    tab.reload()
    expect tab.texts(headings) == ["sri", "Log 1", "Log 2", "Log 7", "budi", "Log 3", "Log 5"]
  })
}

type Grower = sri | budi | tono
type Position = Int where 0 <= it < 8

type Event =
  | add(Grower)
  | grade(Position, Grade)
  | remeasure(Position, Bool)
  | remove(Position)
  | sell(Position)
  | sell_and_cancel(Position)

// These take the least and the most room to write.
const smallest = Measures { diameter: 4, length: 40 }
const largest = Measures { diameter: 150, length: 2_000 }

// Makes the event happen, to one of the logs that the village's grader may still change.
fn bring_about(event: Event, village: Village, growers: [TestClient]) {
  (position, change) = match event {
    :add(grower) => {
      _ = growers[Int(grower)].send(Server.logs.add(medium_log, 1))
      return
    }
    :grade(at, grade) => (at, Change.graded(grade))
    :remeasure(at, is_larger) => (at, Change.remeasured(if is_larger { largest } else { smallest }))
    :remove(at) => (at, Change.removed)
    :sell(at) => (at, Change.sold)
    :sell_and_cancel(at) => (at, Change.sold_and_canceled)
  }

  open = village.grader.send(Server.grading.yard()).filter(it => it.may_grade)
  if open.is_empty() { return }
  log = open[position % open.size]
  grower = growers[Int(Grower.from_name(log.grower) else panic("there are no others"))]
  Village { ..village, grower }.befall(log.facts.number, change)
}

// Where each log's row is, and its last button if it has any.
fn places(tab: BrowserTab) -> Map<Text, (BoundingBox, BoundingBox?)> {
  (texts, boxes) = (tab.texts(css(rows)), tab.bounding_boxes(css(rows)))
  has_buttons = texts.any(text => text.ends_with("A B C D"))
  var buttons = if has_buttons { tab.bounding_boxes(css("{rows} button:last-child")) } else { [] }
  var found = Map<Text, (BoundingBox, BoundingBox?)>()
  for i, text in reverse texts {
    button = if text.ends_with("A B C D") { buttons.pop() } else { none }
    found[text.words().list()[..2].join(" ")] = (boxes[i], button)
  }

  found
}

test "nothing that others do moves a row or a button, and no waiting log is left out" (
  events: [Event; 6],
) {
  set_time_limit(5m)
  play(() => {
    village = Village()
    growers = [village.grower, member("budi"), member("tono", :grader)]
    for i in [0, 2, 1, 0, 1] { _ = growers[i].send(Server.logs.add(medium_log, 1)) }
    queues = [open_queue(growers[2], 360), open_queue(growers[2], 1_280)]
    var before = queues.map(tab => places(tab))
    for event in events {
      bring_about(event, village, growers)
      wait(2s)
      yard = growers[2].send(Server.grading.yard())
      for i, tab in queues {
        after = places(tab)
        for name, (row, button) in before[i] {
          expect after.get(name) is some((now, _)) and (now.x, now.y) == (row.x, row.y)
          if button is not none and after.get(name)?.1 is some(now) { expect now == button }
        }

        for log in yard {
          place = after.get("Log {log.facts.number}")
          expect place is not none or log.facts.grade is not none
          if place is some((_, button)) { expect (button is not none) == log.may_grade }
        }

        before[i] = after
      }
    }
  })
}
