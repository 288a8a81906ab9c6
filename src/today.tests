// Screens that stay open while the date changes in Java.
import test_tabs { BrowserTab, css }
import server/scenarios { wait }
import ../share/java_time { date_in_java }
import ./helpers/accounts { signed_in }
import ./helpers/village { Village, medium_prices, set_prices }
import ./main { play }
import ./receipts

with scenarios, test_tabs

const not_today = "This day isn't today."

// Log 1 is an A, and the sale's form is open.
fn open_form() -> (Village, BrowserTab) {
  village = Village()
  _ = village.graded_log(:a)
  (village, village.grower.open_tab("/sales/new"))
}

// On the second of March, the price of an A goes from Rp 400,000 to Rp 500,000.
fn wait_for_the_third(village: Village) {
  wait(24h)
  set_prices(village.grader, village.buyer_id, medium_prices(5_000, 3_000, 2_000, 1_000))
  wait(24h)
}

fn choose(tab: BrowserTab) {
  tab.type("Buyer", "Jati Mulya")
  tab.click("Sold log 1 as A")
}

// Returns the saved sale's day and its due.
fn save(village: Village, tab: BrowserTab) -> (Text, Int?) {
  tab.click("Record sale of 1 log")
  [sale] = village.grower.send(Server.receipts.list()) else panic("there isn't just one sale")
  ("{sale.day}", sale.worth?.by_theirs)
}

test "a sale's form that was opened days ago, with nothing entered, has today's date" {
  set_time_limit(2m)
  play(() => {
    (village, tab) = open_form()
    is_hidden = each(false, true)
    if is_hidden { tab.hide() }
    wait_for_the_third(village)
    if is_hidden { tab.show() }
    expect tab.value("Day of the sale") == "2027-03-03" and not tab.is_visible(not_today)
    choose(tab)
    expect save(village, tab) == ("2027-03-03", 500_000)
  })
}

test "a sale that was begun days ago keeps its day, and says that it isn't today" {
  set_time_limit(2m)
  play(() => {
    (village, tab) = open_form()
    choose(tab)
    wait_for_the_third(village)
    expect tab.value("Day of the sale") == "2027-03-01" and tab.is_visible(not_today)
    if each(false, true) {
      tab.type("Day of the sale", "2027-03-03")
      expect not tab.is_visible(not_today)
      expect save(village, tab) == ("2027-03-03", 500_000)
    } else {
      expect save(village, tab) == ("2027-03-01", 400_000)
    }
  })
}

test "clearing a grade doesn't change a sale's day, but discarding the sale does" {
  play(() => {
    (_, tab) = open_form()
    for _ in 0..2 { tab.click("Sold log 1 as A") }
    wait(9h)
    expect tab.value("Day of the sale") == "2027-03-01" and tab.is_visible(not_today)

    tab.click("Sold log 1 as A")
    tab.reload()
    if tab.is_visible("Continue here") { tab.click("Continue here") }
    for grade in ["A", "B"] {
      tab.click("Sold log 1 as {grade}")
      expect tab.value("Day of the sale") == "2027-03-01"
    }

    for answer in ["Discard", "Discard them all"] { tab.click(answer) }
    expect tab.value("Day of the sale") == "2027-03-02" and not tab.is_visible(not_today)
  })
}

test "prices that pass 60 days while the first screen is open get their warning" {
  play(() => {
    village = Village()
    _ = (village.sell([(:a, :a)]), village.graded_log(:a))
    wait(1_440h)
    tab = signed_in("sri").open_tab("/")
    warning =
      css(".bid small", text: "These prices are from Mar 1, 2027, so ask if they still stand.")
    expect tab.count(css(".bid")) == 1 and tab.count(warning) == 0
    wait(24h)
    expect tab.count(warning) == 1
  })
}

type Minutes = Int where 1 <= it <= 4
type Day = Int where 1 <= it <= 3

// Pressing the grade a second time clears it.
type Step = pass(Minutes) | pass_hidden(Minutes) | buyer(Bool) | grade | payment(Bool) | day(Day)

test "the form's day is today until the first entry, then stays, and is remarked on if it isn't" (
  steps: [Step; 8],
) {
  set_time_limit(5m)
  play(() => {
    village = Village()
    _ = village.graded_log(:a)
    wait(7h + 57m, jumps: 1)  // It's now three minutes to midnight in Java.
    tab = village.grower.open_tab("/sales/new")
    var kept: Text? = none
    for step in steps {
      shown = tab.value("Day of the sale")
      match step {
        :pass(minutes) => wait(1m * minutes)
        :pass_hidden(minutes) => {
          tab.hide()
          wait(1m * minutes)
          tab.show()
        }
        :buyer(is_chosen) => {
          tab.type("Buyer", "Jati Mulya")
          if not is_chosen { tab.type("Buyer", "Choose a buyer") }
        }
        :grade => tab.click("Sold log 1 as A")
        :payment(is_kept) => {
          tab.type("Rupiah paid, if you know yet", "400000")
          if not is_kept { tab.type("Rupiah paid, if you know yet", "") }
        }
        :day(day) => {
          if shown == "2027-03-0{day}" { continue }
          tab.type("Day of the sale", "2027-03-0{day}")
          kept = "2027-03-0{day}"
        }
      }

      if step is not :pass(_) | :pass_hidden(_) and kept is none { kept = shown }
      wait(2s)
      today: Text = "{date_in_java(Clock.now())}"
      expect tab.value("Day of the sale") == (kept else today)
      expect tab.is_visible(not_today) == ((kept else today) != today)
    }
  })
}
