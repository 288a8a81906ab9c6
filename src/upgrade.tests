// Opens what earlier releases left behind: the server's data, and forms that were half entered on a
// device. Each was written in a scene, by the release that its section names, and is in old_data/.
import test_tabs { BrowserTab, css }
import server/scenarios { TestClient, wait }
import ../share/grades { Grade }
import ../share/pattern { Counts, Pattern }
import ./buyers
import ./helpers/accounts { id_of, invite, is_accepted, signed_in }
import ./helpers/screens { card_figures, shown_plan, table_rows }
import ./helpers/village { Village, enter_haulage, give_grade }
import ./main { play, play_from }
import ./people
import ./receipts

with scenarios

// Starts the server with these files in its data folder.
fn play_on(folder: [(Str, [u8])], scene: fn()) {
  paths: List<Text> = folder.map(((name, _)) => "data/{name}")
  var files = List<(Str, [u8])>()
  for i, path in paths { files.push((path, folder[i].1)) }
  play_from(files, scene)
}

// ## Before sales kept our grade, or canceled ones their logs
// Sri's log 1 was graded A on 1 March, made a C on 3 March, and then recorded as sold on 1 March as
// a C. Her log 2, a B, is from a sale of 2 March that she canceled.

const old_village = embed "old_data/village/"

fn play_in_old_village(scene: fn(Village)) {
  play_on(old_village, () => {
    wait(49h)  // This brings the clock up to when they were written.
    grower = signed_in("sri")
    buyer_id = grower.send(Server.buyers.list())[0].id
    scene(Village { grower, grader: signed_in("joko"), buyer_id })
  })
}

test "a sale that was saved earlier keeps its grades, when it's corrected or canceled too"
    with test_tabs {
  play_in_old_village(village => {
    sri = village.grower
    tab = sri.open_tab("/sales/{sri.send(Server.receipts.list())[0].id}")
    expect table_rows(tab, "Logs sold") == ["Log 1 | 25 × 204 cm | C | C | Rp 200,000 | No change"]
    expect village.learned() == Pattern { c: Counts { c: 1 } }

    tab.click("Edit grades or payment")
    tab.click("Sold log 1 as D")
    tab.click("Save")
    expect village.learned() == Pattern { c: Counts { d: 1 } }

    tab.click("Cancel sale")
    tab.click("Cancel it")
    expect table_rows(tab, "Logs in the canceled sale") == ["Log 1 | 25 × 204 cm | C | D"]

    // Recording it again makes it a new sale, which goes by its day.
    tab.visit("/sales/new")
    tab.type("Buyer", "Jati Mulya")
    tab.type("Day of the sale", "2027-03-01")
    tab.click("Sold log 1 as C")
    tab.click("Record sale of 1 log")
    expect village.learned() == Pattern { a: Counts { c: 1 } }
  })
}

test "a sale that was canceled earlier opens with no list of logs" with test_tabs {
  play_in_old_village(village => {
    sri = village.grower
    tab = sri.open_tab("/sales/{sri.send(Server.receipts.list())[1].id}")
    expect tab.has_text(css(".alert"), "sri canceled this sale") and tab.count(css("table")) == 0
  })
}

// ## Before haulage
// The last release without haulage saved the buyers, the sales and the usual load of `Market`.

const old_market = embed "old_data/market/"

test "buyers who were saved earlier have no haulage, which their cards and parts say"
    with test_tabs {
  play_on(old_market, () => {
    tab = signed_in("sri").open_tab("/")
    expect tab.texts(card_figures) == [
      "Raja Kayu", "Best take-home", "Best payment", "Best price list",
      "Rp 2,930,000", "Haulage Rp 0", "Take-home Rp 2,930,000",
      "Jati Mulya", "Rp 2,900,000", "Haulage Rp 0", "Take-home Rp 2,900,000",
    ]
    expect shown_plan(tab) == [
      "Total take-home Rp 3,300,000",
      "That's Rp 370,000 more than Raja Kayu alone.",
      "To Raja Kayu",
      "Logs 1–4",
      "Rp 1,880,000",
      "To Sumber Baru",
      "Logs 5–7",
      "Rp 1,020,000",
      "To Jati Mulya",
      "Logs 8, 9",
      "Rp 400,000",
    ]
    unentered = "Haulage hasn't been entered, so it counts as nothing."
    expect tab.count(css(".bid small", text: unentered)) == 2
    expect tab.count(css(".part small", text: unentered)) == 3
    expect not tab.has_text(css(".finding"), "after haulage")
  })
}

// ## Before invitations had senders
// In that release Dewi, a second manager, invited Eko, who hasn't accepted.

const old_invitation = embed "old_data/invited/"

const ekos_code = "1d14f298811f907c5f6dcef0fd164d9n"

test "an invitation that was saved earlier outlasts its sender, unless they send it again" {
  play_on(old_invitation, () => {
    wait(48h)  // Any sooner, a call here would be taken for a repeat of that scene's.
    (admin, is_sent_again) = (signed_in("admin"), each(false, true))
    code = if is_sent_again { invite(signed_in("dewi"), "eko") } else { Text(ekos_code) }
    admin.send(Server.people.set_disabled(id_of(admin, "dewi"), true))
    expect is_accepted(code) == not is_sent_again
  })
}

// ## Half-entered forms
// Such a form only comes back if the types of its edited parts haven't changed, so don't write any
// of these afresh to make its test pass.

// Opens a tab on a device that holds this draft, with `new_id` in place of the id of its buyer or
// sale.
fn open_with_draft(client: TestClient, draft: [u8], old_id: Str, new_id: Str) -> BrowserTab {
  text = draft.utf8_lossy().replace(old_id, new_id)
  tab = client.open_tab("/logs")
  tab.store(:unsent, "stet-draft/{text.split('"').list()[3]}", text)  // Its own id comes first.
  tab.reload()
  tab
}

const old_buyer_id = "0668a13e0d10f8fbee16c1297b9c73c5"
const old_sale_id = "0668a13e0df7701e6ab27771fd08fe6e"

// This is from before the form kept where a log's history stood. It has B for log 1, and a payment.
const sale_without_presses: [u8] = embed "old_data/drafts/sale_without_presses.json"

test "a sale that was half entered earlier comes back, and is refused if it may be out of date"
    with test_tabs {
  play(() => {
    village = Village()
    _ = village.graded_log(:a)
    is_regraded = each(false, true)
    if is_regraded {
      for grade in [Grade.c, :a] { give_grade(village.grader, 1, grade) }
    }

    tab = open_with_draft(village.grower, sale_without_presses, old_buyer_id, village.buyer_id)
    tab.visit("/sales/new?buyer={village.buyer_id}")
    tab.type("Buyer", "Jati Mulya")
    tab.click("Record sale of 1 log")
    expect tab.has_text(css("main"), "Choose again.") == is_regraded
    saved = village.grower.send(Server.receipts.list()).map(it => (it.downgraded, it.paid))
    expect saved.first() == if is_regraded { none } else { some((1, some(280_000))) }
  })
}

// The rest are from the first release that did keep that. Each test's set-up is the one that its
// draft was begun in.
const sale_draft: [u8] = embed "old_data/drafts/sale.json"
const correction_draft: [u8] = embed "old_data/drafts/correction.json"
const prices_draft: [u8] = embed "old_data/drafts/prices.json"
const haulage_draft: [u8] = embed "old_data/drafts/haulage.json"

test "a half-entered sale of a log that had been regraded comes back, and is saved at once"
    with test_tabs {
  play(() => {
    village = Village()
    give_grade(village.grader, village.graded_log(:c), :a)
    tab = open_with_draft(village.grower, sale_draft, old_buyer_id, village.buyer_id)
    tab.visit("/sales/new")
    expect tab.attribute("Sold log 1 as B", "aria-pressed") == "true"
    expect tab.value("Rupiah paid, if you know yet") == "280.000"
    expect not tab.has_text(css("main"), "Choose again.")
    tab.click("Record sale of 1 log")
    expect tab.texts(css("td .grade-mark")) == ["A", "B"]
    expect tab.texts(css(".stats dd"))
      == ["1 of 1", "Rp 400,000", "Rp 300,000", "−Rp 100,000", "Rp 280,000"]
  })
}

test "a correction that was half entered earlier comes back" with test_tabs {
  play(() => {
    village = Village()
    id = village.sell([(:a, :b), (:a, :b)], paid: 590_000)
    tab = open_with_draft(village.grower, correction_draft, old_sale_id, id)
    tab.visit("/sales/{id}")
    tab.click("Save")
    expect tab.texts(css("td .grade-mark")) == ["A", "B", "A", "D"]
    expect village.grower.send(Server.receipts.one(id)).summary.paid == 390_000
  })
}

test "a price list or haulage that was half entered earlier comes back" with test_tabs {
  play(() => {
    village = Village()
    enter_haulage(village.grader, village.buyer_id, 50_000, 200_000)
    (draft, screen, field, typed) = each(
      (prices_draft, "prices", "Medium A", "4.500.000"),
      (haulage_draft, "haulage", "Rupiah for each delivery", "75.000"),
    )
    tab = open_with_draft(village.grader, draft, old_buyer_id, village.buyer_id)
    tab.visit("/buyers/{village.buyer_id}/{screen}")
    expect tab.value(field) == typed
  })
}
