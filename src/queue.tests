// The grader's queue, while other people work on its logs.
import test_tabs { BoundingBox, BrowserTab, css }
import server/scenarios { TestClient, wait }
import ../share/grades { Grade }
import ./grading { give_grade, seen_log }
import ./logs { medium_log }
import ./main { play }
import ./people { member }
import ./sales { Village, a_as_b }

with scenarios, test_tabs

// The window is tall enough that no press scrolls it.
fn open_queue(grader: TestClient, width: Int = 360) -> BrowserTab {
  tab = grader.open_tab("/grading")
  tab.resize(width, 1_600)
  tab
}

// Presses whatever is now where `box` was.
fn press_at(tab: BrowserTab, box: BoundingBox) {
  tab.point_at(css("html"), box.x + box.width / 2.0, box.y + box.height / 2.0)
  tab.pointer_down()
  tab.pointer_up()
  wait(2s)
}

fn grades_of(client: TestClient) -> List<Grade?> {
  client.send(Server.logs.mine()).map(it => it.facts.grade)
}

const rows = ".card li"

test "a log that's graded, removed or sold elsewhere keeps its row until the queue is reopened" {
  play(() => {
    village = Village()
    sri = village.grower
    _ = sri.send(Server.logs.add(medium_log, 4))
    tab = open_queue(member("tono", :grader))
    (second, fourth) = (tab.bounding_box("Grade log 2 as D"), tab.bounding_box("Grade log 4 as D"))
    give_grade(village.grader, 1, :a)
    wait(2s)
    press_at(tab, second)
    expect grades_of(sri) == [some(Grade.a), some(Grade.d), none, none]
    expect tab.attribute("Grade log 1 as A", "aria-pressed") == "true"

    sri.send(Server.logs.remove(seen_log(sri, 3)))
    _ = sri.send(Server.sales.record([a_as_b(1)], village.terms()))
    wait(2s)
    expect tab.texts(css(rows)) == [
      "Log 1 Gone: it has been sold or removed.",
      "Log 2 25 × 204 cm · 0.100 m³ A B C D",
      "Log 3 Gone: it has been sold or removed.",
      "Log 4 25 × 204 cm · 0.100 m³ A B C D",
    ]
    expect tab.bounding_box("Grade log 4 as D") == fourth

    match each(0..3) {
      0 => tab.reload()
      1 => for name in ["My logs", "Grading"] { tab.click(name) }
      else => for name in ["Graded, not sold (1)", "Waiting (1)"] { tab.click(name) }
    }

    expect tab.texts(css(rows)) == ["Log 4 25 × 204 cm · 0.100 m³ A B C D"]
  })
}

test "a new log joins the end of the queue, and can be graded there" {
  play(() => {
    (sri, budi) = (member("sri"), member("budi"))
    _ = (sri.send(Server.logs.add(medium_log, 2)), budi.send(Server.logs.add(medium_log, 3)))
    tab = open_queue(member("joko", :grader))
    fourth = tab.bounding_box("Grade log 4 as D")
    _ = sri.send(Server.logs.add(medium_log, 1))
    wait(2s)
    press_at(tab, fourth)
    expect grades_of(budi) == [none, some(Grade.d), none]

    tab.click("Grade log 6 as B")
    expect grades_of(sri) == [none, none, some(Grade.b)]
    headings = css(".card h2, .card a")
    expect tab.texts(headings)
      == ["sri", "Log 1", "Log 2", "budi", "Log 3", "Log 4", "Log 5", "sri", "Log 6"]

    _ = sri.send(Server.logs.add(medium_log, 1))
    tab.reload()
    expect tab.texts(headings) == ["sri", "Log 1", "Log 2", "Log 7", "budi", "Log 3", "Log 5"]
  })
}
