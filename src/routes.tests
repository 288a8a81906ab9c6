// Opens every screen on a phone, for a cooperative that has been selling for a while.
import test_tabs { css }
import server/scenarios { TestClient }
import ../share/grades { Grade }
import ./helpers/accounts { signed_in }
import ./helpers/busy_village { busy_village }
import ./helpers/screens { check_fits, phone_width, table_rows }
import ./helpers/village { Village }
import ./main { play }

test "no screen is wider than a phone, or has text that can't be read there"
    with scenarios, test_tabs {
  set_time_limit(5m)
  play(() => {
    village = busy_village()
    sale_id = village.grower.send(Server.receipts.list())[0].id
    buyer: Text = "/buyers/{village.buyer_id}"
    check_screens(village.grower, ["/", "/logs", "/sales/new", "/sales/{sale_id}", "/buyers"])
    check_screens(village.grader, [
      "/grading",
      "/logs/1",
      buyer,
      "{buyer}/prices",
      "{buyer}/haulage",
    ])
    check_screens(signed_in("admin"), ["/people", "/sales"])
  })
}

test "all six columns of a buyer's grading table can be read on a phone" with scenarios, test_tabs {
  set_time_limit(5m)
  play(() => {
    village = Village()
    for grade in Grade.all { _ = village.sell(List.filled(100, (grade, grade))) }
    tab = village.grower.open_tab("/buyers/{village.buyer_id}")
    expect table_rows(tab, "Their grades for each of ours")[3] == "D | 100 | – | – | – | 100% (100)"
    check_fits(tab, ".pattern, .pattern :is(div, th, td)")
  })
}

fn check_screens(client: TestClient, addresses: [Text]) {
  tab = client.open_tab("/")
  tab.resize(phone_width, 740)
  for address in addresses {
    tab.visit(address)
    check_fits(tab, "main :is(h1, h2, h3, p, a, dd, small, li > div)", widths: [phone_width])

    // A title shows only under a mouse. A grade's says no more than its letter does.
    expect tab.count(css("main [title]:not(.grade-mark)")) == 0
  }
}
