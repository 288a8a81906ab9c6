// Starts the server on data that was saved before sales kept our grade, or canceled ones their
// logs. In it, Sri's log 1 was graded A on 1 March, made a C on 3 March, and then recorded as sold
// on 1 March as a C. Her log 2, a B, is from a sale of 2 March that she canceled.
import test_tabs { css }
import server/scenarios { wait }
import ../share/grades { Grade }
import ../share/pattern { Counts, Pattern }
import ./buyers
import ./helpers/accounts { id_of, invite, is_accepted, signed_in }
import ./helpers/screens { card_figures, shown_plan, table_rows }
import ./helpers/village { Village, give_grade }
import ./main { play, play_from }
import ./people
import ./receipts

with scenarios

// That release wrote these in a scene.
const state_0: [u8] = embed "old_data/state.0"
const state_1: [u8] = embed "old_data/state.1"
const state_end: [u8] = embed "old_data/state.end"

fn play_in_old_village(scene: fn(Village)) {
  files: [(Str, [u8])] = [
    ("data/state.0", state_0),
    ("data/state.1", state_1),
    ("data/state.end", state_end),
  ]
  play_from(files, () => {
    wait(49h)  // This brings the clock up to when they were written.
    grower = signed_in("sri")
    buyer_id = grower.send(Server.buyers.list())[0].id
    scene(Village { grower, grader: signed_in("joko"), buyer_id })
  })
}

test "a sale that was saved earlier keeps its grades, when it's corrected or canceled too"
    with test_tabs {
  play_in_old_village(village => {
    sri = village.grower
    tab = sri.open_tab("/sales/{sri.send(Server.receipts.list())[0].id}")
    expect table_rows(tab, "Logs sold") == ["Log 1 | 25 × 204 cm | C | C | Rp 200,000 | No change"]
    expect village.learned() == Pattern { c: Counts { c: 1 } }

    tab.click("Edit grades or payment")
    tab.click("Sold log 1 as D")
    tab.click("Save")
    expect village.learned() == Pattern { c: Counts { d: 1 } }

    tab.click("Cancel sale")
    tab.click("Cancel it")
    expect table_rows(tab, "Logs in the canceled sale") == ["Log 1 | 25 × 204 cm | C | D"]

    // Recording it again makes it a new sale, which goes by its day.
    tab.visit("/sales/new")
    tab.type("Buyer", "Jati Mulya")
    tab.type("Day of the sale", "2027-03-01")
    tab.click("Sold log 1 as C")
    tab.click("Record sale of 1 log")
    expect village.learned() == Pattern { a: Counts { c: 1 } }
  })
}

test "a sale that was canceled earlier opens with no list of logs" with test_tabs {
  play_in_old_village(village => {
    sri = village.grower
    tab = sri.open_tab("/sales/{sri.send(Server.receipts.list())[1].id}")
    expect tab.has_text(css(".alert"), "sri canceled this sale") and tab.count(css("table")) == 0
  })
}

// ## Before haulage
// The last release without haulage saved the buyers, the sales and the usual load of `Market`.

const market_0: [u8] = embed "old_data/market/state.0"
const market_1: [u8] = embed "old_data/market/state.1"
const market_end: [u8] = embed "old_data/market/state.end"

test "buyers who were saved earlier have no haulage, which their cards and parts say"
    with test_tabs {
  files: [(Str, [u8])] = [
    ("data/state.0", market_0),
    ("data/state.1", market_1),
    ("data/state.end", market_end),
  ]
  play_from(files, () => {
    tab = signed_in("sri").open_tab("/")
    expect tab.texts(card_figures) == [
      "Raja Kayu", "Best take-home", "Best payment", "Best price list",
      "Rp 2,930,000", "Haulage Rp 0", "Take-home Rp 2,930,000",
      "Jati Mulya", "Rp 2,900,000", "Haulage Rp 0", "Take-home Rp 2,900,000",
    ]
    expect shown_plan(tab) == [
      "Total take-home Rp 3,300,000",
      "That's Rp 370,000 more than Raja Kayu alone.",
      "To Raja Kayu",
      "Logs 1–4",
      "Rp 1,880,000",
      "To Sumber Baru",
      "Logs 5–7",
      "Rp 1,020,000",
      "To Jati Mulya",
      "Logs 8, 9",
      "Rp 400,000",
    ]
    unentered = "Haulage hasn't been entered, so it counts as nothing."
    expect tab.count(css(".bid small", text: unentered)) == 2
    expect tab.count(css(".part small", text: unentered)) == 3
    expect not tab.has_text(css(".finding"), "after haulage")
  })
}

// ## Before invitations had senders
// In that release Dewi, a second manager, invited Eko, who hasn't accepted.

const invited_0: [u8] = embed "old_data/invited/state.0"
const invited_1: [u8] = embed "old_data/invited/state.1"
const invited_end: [u8] = embed "old_data/invited/state.end"
const ekos_code = "1d14f298811f907c5f6dcef0fd164d9n"

test "an invitation that was saved earlier outlasts its sender, unless they send it again" {
  files: [(Str, [u8])] = [
    ("data/state.0", invited_0),
    ("data/state.1", invited_1),
    ("data/state.end", invited_end),
  ]
  play_from(files, () => {
    wait(48h)  // Any sooner, a call here would be taken for a repeat of that scene's.
    (admin, is_sent_again) = (signed_in("admin"), each(false, true))
    code = if is_sent_again { invite(signed_in("dewi"), "eko") } else { Text(ekos_code) }
    admin.send(Server.people.set_disabled(id_of(admin, "dewi"), true))
    expect is_accepted(code) == not is_sent_again
  })
}

// ## A half-entered sale
// The page of that release stored this on Sri's device, with B for log 1 and a payment. A draft
// only comes back if the types of its edited parts haven't changed, and one of those is `Verdict`.

const half_entered: [u8] = embed "old_data/half_entered_sale.json"

test "a sale that was half entered earlier comes back, and is refused if it may be out of date"
    with test_tabs {
  play(() => {
    village = Village()
    _ = village.graded_log(:a)
    is_regraded = each(false, true)
    if is_regraded {
      for grade in [Grade.c, :a] { give_grade(village.grader, 1, grade) }
    }

    tab = village.grower.open_tab("/logs")
    tab.store(:unsent, "stet-draft/610f261f-cbeb-4198-a5d4-df098f131403", half_entered.utf8_lossy())
    tab.reload()
    tab.visit("/sales/new?buyer=0668a13e0d10f8fbee16c1297b9c73c5")
    tab.type("Buyer", "Jati Mulya")
    tab.click("Record sale of 1 log")
    expect tab.has_text(css("main"), "Choose again.") == is_regraded
    saved = village.grower.send(Server.receipts.list()).map(it => (it.downgraded, it.paid))
    expect saved.first() == if is_regraded { none } else { some((1, some(280_000))) }
  })
}
