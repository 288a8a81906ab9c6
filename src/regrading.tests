// Logs that are regraded or remeasured, perhaps back again, while their sale is half entered.
import test_tabs { BrowserTab, css }
import server/scenarios { wait }
import ../share/grades { Grade }
import ../share/timber { Measures }
import ./helpers/village { Village, give_grade, medium_log }
import ./logs
import ./main { play }
import ./receipts

with scenarios, test_tabs

fn begin_sale(village: Village) -> BrowserTab {
  tab = village.grower.open_tab("/sales/new?buyer={village.buyer_id}")
  tab.click("Sold log 1 as B")
  tab
}

fn asks_again(tab: BrowserTab) -> Bool {
  tab.count(css(".list .warning"), showing: "Choose again.") == 1
}

fn try_saving(village: Village, tab: BrowserTab) -> (Grade, Grade)? {
  tab.click("Record sale of 1 log")
  saved_grades(village)
}

// Our grade and the buyer's, if the sale is saved.
fn saved_grades(village: Village) -> (Grade, Grade)? {
  wait(5s)
  id = try village.grower.send(Server.logs.one(1)).sale_id
  line = copy village.grower.send(Server.receipts.one(id)).lines[0]
  (line.ours, line.theirs)
}

test "a log that's regraded and regraded back is chosen again, but one that gets a note isn't" {
  set_time_limit(2m)
  play(() => {
    village = Village()
    _ = village.graded_log(:a)
    wait(24h)
    tab = begin_sale(village)
    is_regraded = each(true, false)
    give_grade(village.grader, 1, if is_regraded { :c } else { :a }, note: "Looked again")
    wait(24h)
    give_grade(village.grader, 1, :a)
    wait(2s)
    expect asks_again(tab) == is_regraded
    if not is_regraded {
      expect try_saving(village, tab) == (Grade.a, Grade.b)
      return
    }

    expect try_saving(village, tab) is none
    tab.reload()
    tab.click("Continue here")
    expect tab.is_visible("It has been regraded since you chose B. Choose again.")
    expect try_saving(village, tab) is none

    tab.click("Sold log 1 as B")
    expect not asks_again(tab) and try_saving(village, tab) == (Grade.c, Grade.b)
  })
}

test "a log that's remeasured and put back needn't be chosen again" {
  play(() => {
    village = Village()
    _ = village.graded_log(:a)
    tab = begin_sale(village)
    village.befall(1, :remeasured(Measures { ..medium_log, length: 100 }))
    wait(2s)
    expect tab.texts(css(".list .warning"))
      == ["It was grade A, 25 × 204 cm, when you chose B. Choose again."]

    village.befall(1, :remeasured(medium_log))
    wait(2s)
    expect tab.count(css(".list .warning")) == 0
    expect try_saving(village, tab) == (Grade.a, Grade.b)
    expect tab.texts(css(".stats dd"))[2] == "Rp 300,000"
  })
}

// With two grades, a regrading often repeats the last one or goes back to it.
type Given = a | c
type Step = give(Given) | choose | reload

fn grade_of(given: Given) -> Grade {
  if given == :a { :a } else { :c }
}

test "a sale is saved just if its log's grade hasn't changed since the last choice" (
  earlier: [Given; 2],
  steps: [Step; 4],
  late: [Given; 2]?,
) {
  set_time_limit(2m)
  play(() => {
    village = Village()
    _ = village.graded_log(:a)
    for given in earlier {
      give_grade(village.grader, 1, grade_of(given), note: "Looked")
    }

    tab = begin_sale(village)
    var latest = grade_of(earlier[1]), has_changed = false
    for step in steps {
      match step {
        :give(given) => {
          give_grade(village.grader, 1, grade_of(given), note: "Looked")
          has_changed = has_changed or grade_of(given) != latest
          latest = grade_of(given)
        }
        :choose => {
          if not has_changed { tab.click("Sold log 1 as D") }
          tab.click("Sold log 1 as B")
          has_changed = false
        }
        :reload => tab.reload()
      }

      wait(2s)
      expect asks_again(tab) == has_changed
    }

    // These come while the sale is on its way, so only the server can refuse it.
    tab.set_network(:late_request(2s))
    tab.click("Record sale of 1 log")
    if late is some(givens) {
      for given in givens {
        give_grade(village.grader, 1, grade_of(given), note: "Looked")
        has_changed = has_changed or grade_of(given) != latest
      }
    }

    expect saved_grades(village) == if has_changed { none } else { some((latest, Grade.b)) }
  })
}
