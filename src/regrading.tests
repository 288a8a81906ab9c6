// Logs that are regraded, perhaps back again, while their sale is half entered.
import test_tabs { BrowserTab, css }
import server/scenarios { wait }
import ../share/grades { Grade }
import ./grading { give_grade }
import ./main { play }
import ./receipts
import ./sales { Village }
import ./logs

with scenarios, test_tabs

fn begin_sale(village: Village) -> BrowserTab {
  tab = village.grower.open_tab("/sales/new?buyer={village.buyer_id}")
  tab.click("Sold log 1 as B")
  tab
}

fn asks_again(tab: BrowserTab) -> Bool {
  tab.count(css(".list .warning"), showing: "Choose again.") == 1
}

// Presses the form's button, and returns our grade and the buyer's if the sale is saved.
fn try_saving(village: Village, tab: BrowserTab) -> (Grade, Grade)? {
  tab.click("Record sale of 1 log")
  wait(5s)
  id = try village.grower.send(Server.logs.one(1)).sale_id
  line = copy village.grower.send(Server.receipts.one(id)).lines[0]
  (line.ours, line.theirs)
}

test "a log that's regraded and regraded back is chosen again, but one that gets a note isn't" {
  set_time_limit(2m)
  play(() => {
    village = Village()
    _ = village.graded_log(:a)
    wait(24h)
    tab = begin_sale(village)
    is_regraded = each(true, false)
    give_grade(village.grader, 1, if is_regraded { :c } else { :a }, note: "Looked again")
    wait(24h)
    give_grade(village.grader, 1, :a)
    wait(2s)
    expect asks_again(tab) == is_regraded
    if not is_regraded {
      expect try_saving(village, tab) == (Grade.a, Grade.b)
      return
    }

    expect try_saving(village, tab) is none
    tab.reload()
    tab.click("Continue here")
    expect tab.is_visible("It has been regraded since you chose B. Choose again.")
    expect try_saving(village, tab) is none

    tab.click("Sold log 1 as B")
    expect not asks_again(tab) and try_saving(village, tab) == (Grade.c, Grade.b)
  })
}
