// Follows the example in README.md, step by step. If this has to change, so does that.
import test_tabs { css, open_tab }
import server/scenarios { checkpoint }
import ./helpers/accounts { mailed_code, sign_in_by_form }
import ./main { play }

test "the README's example goes from an empty start to the figures that it gives"
    with scenarios, test_tabs {
  set_time_limit(2m)
  play(() => {
    (yours, since) = (open_tab("/"), checkpoint())
    sign_in_by_form(yours, "admin", "a-password")
    yours.click("People")
    yours.type("Their name", "Joko")
    yours.type("Their email", "joko@example.com")
    yours.type("Their role", "grader")
    yours.click("Invite")

    jokos = open_tab("/reset#{mailed_code("joko", since)}", browser: "a private window")
    jokos.type("Password", "a-password")
    jokos.click("Set password")
    jokos.click("Sign in with it")
    sign_in_by_form(jokos, "joko", "a-password")

    for (name, prices) in [
      ("Jati Mulya", ["4,000,000", "3,000,000", "2,000,000", "1,000,000"]),
      ("Raja Kayu", ["5,000,000", "3,500,000", "2,500,000", "1,500,000"]),
    ] {
      yours.click("Buyers")
      yours.click("Add a buyer")
      yours.type("Name", name)
      yours.click("Save")
      yours.click("Buys medium logs, 20 to 29 cm")
      for i, letter in ["A", "B", "C", "D"] { yours.type("Medium {letter}", prices[i]) }
      yours.click("Save")
    }

    yours.click("My logs")
    yours.type("Diameter (cm)", "25")
    yours.type("Length (cm)", "204")
    yours.type("How many", "3")
    yours.click("Add logs")

    jokos.click("Grading")
    for number in 1..=3 { jokos.click("Grade log {number} as A") }

    for (number, letter, buyer) in [(1, "A", "Jati Mulya"), (2, "C", "Raja Kayu")] {
      yours.click("Sales")
      yours.click("Record a sale")
      yours.click("Sold log {number} as {letter}")
      yours.type("Buyer", buyer)
      yours.click("Record sale of 1 log")
    }

    yours.click("Compare")
    expect yours.texts(css(".finding h2, .finding p")) == [
      "The best price list brings the worst payment",
      "Of those with an estimate, Raja Kayu promises the most, but Jati Mulya would probably pay Rp 150,000 more.",
    ]
    expect yours.texts(css(".bid :is(h3, .badge, .probable, .sums > span)")) == [
      "Jati Mulya", "Best take-home", "Best payment", "Rp 400,000",
      "Their list says Rp 400,000", "Their grading: No change",
      "Raja Kayu", "Best price list", "Rp 250,000",
      "Their list says Rp 500,000", "Their grading: −Rp 250,000",
    ]
    expect yours.count(css(".bid small", showing: "A rough guess")) == 2
    expect yours.is_visible("Total take-home Rp 400,000") and yours.is_visible("To Jati Mulya")
  })
}
