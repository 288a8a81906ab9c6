// These tests break each rule in `State.rules` on purpose. The mutations never do, so nothing else
// would notice if a rule were weakened or removed.
import ./helpers/village { usual_prices }

const noon = Moment.epoch() + 5h
const sri = Actor { id: "sri", role: :grower, at: noon }
const budi = Actor { id: "budi", role: :grower, at: noon }
const grader = Actor { id: "joko", role: :grader, at: noon }
const manager = Actor { id: "dewi", role: :manager, at: noon }

// Sri has a log at each stage, under these numbers, and has removed one.
const waiting = 1
const graded = 2
const sold = 3
const canceled = 4
const removed = 5

const new_log = TeakLog { grower_id: "sri", measures: Measures { diameter: 25, length: 200 } }

const mill = Buyer { name: "Mill", place: "", phone: "" }
const day = time.date(Moment.epoch())
const posted = PostedPrices { prices: usual_prices, day, poster_id: "joko" }
const new_sale = Sale { grower_id: "sri", buyer_id: "mill", day, prices: usual_prices }

fn sample_state() -> State {
  var db = State { last_log_number: removed }
  for number in [waiting, graded, sold, canceled] { db.logs.insert(number, new_log) }
  for number in [graded, sold, canceled] { regrade(edit db, number, grader) }
  db.buyers.insert("mill", mill)
  db.price_lists.insert(("mill", "1"), posted)
  sell(edit db, sold, "first")
  db.payments.insert("first", Private("sri", Payment { amount: 300_000 }))
  sell(edit db, canceled, "mistaken")
  cancel(edit db, canceled, "mistaken", sri)
  db
}

fn enter_log(edit db: State) {
  db.last_log_number += 1
  db.logs.put(db.last_log_number, new_log)
}

fn change_log(edit db: State, number: Int, change: fn(edit TeakLog)) {
  var log = db.logs.get(number) else panic("the sample has that log")
  change(edit log)
  db.logs.put(number, log)
}

fn regrade(edit db: State, number: Int, signer: Actor) {
  grading = Grading { grade: :a, note: "", grader_id: signer.id, at: signer.at }
  change_log(edit db, number, log => log.gradings.push(grading))
}

fn lengthen(edit db: State, number: Int) {
  change_log(edit db, number, log => { log.measures.length = 300 })
}

fn sell(edit db: State, number: Int, sale_id: Str, grade: Grade = :b, ours: Grade? = Grade.a) {
  db.sales.put(sale_id, new_sale)
  change_log(edit db, number, log => {
    log.fate = :sold(Sold { sale_id, buyer_id: "mill", grade, ours })
  })
}

fn change_sale(edit db: State, id: Str, change: fn(edit Sale)) {
  if not db.sales.update(id, change) { panic("the sample has that sale") }
}

fn pay(edit db: State, sale_id: Str, owner: Actor) {
  db.payments.put(sale_id, Private(owner.id, Payment { amount: 1 }))
}

fn take_out(edit db: State, number: Int) {
  change_log(edit db, number, log => { log.fate = :sale_canceled })
}

fn as_listed(number: Int) -> CanceledLog {
  CanceledLog { number, measures: new_log.measures, ours: :a, theirs: :b }
}

fn cancel(edit db: State, number: Int, sale_id: Str, signer: Actor) {
  db.canceled_logs.put(sale_id, [as_listed(number)])
  change_sale(edit db, sale_id, sale => { sale.canceler_id = signer.id })
  take_out(edit db, number)
}

// Rules overlap, so a test names the one that it breaks. Otherwise another could hide its loss.
fn broken_rule(actor: Actor, make_edit: fn(edit State)) -> Text? {
  broken_rule_from(sample_state(), actor, make_edit)
}

fn broken_rule_from(before: State, actor: Actor, make_edit: fn(edit State)) -> Text? {
  var after = copy before, tx = saved_state.fake_tx(actor.id, actor.at, actor.role.rank())
  make_edit(edit after)
  saved_state.run_rules(before, after, edit tx)
  tx.broken_rule.map(it => Text(it.text()))
}

fn is_allowed(actor: Actor, make_edit: fn(edit State)) -> Bool {
  broken_rule(actor, make_edit) is none
}

fn breaks(rule: Str, actor: Actor, make_edit: fn(edit State)) -> Bool {
  broken_rule(actor, make_edit) is some(name) and name.contains(rule)
}

test "only a manager can set someone else's name" {
  expect is_allowed(each(sri, manager), db => db.names.put("sri", "Sri"))
  expect breaks("someone else's name", each(budi, grader), db => db.names.put("sri", "Sri"))
}

// This sample has no accounts, so invitations.tests has the invitations that are allowed.
test "an invitation is open only while its sender is a manager" {
  stray = OpenInvitation { sender_id: "nobody" }
  expect breaks("its sender is a manager", manager, db => db.invitations.put("eko", stray))
}

test "no log's number is used twice" {
  expect breaks("used twice", sri, db => { db.last_log_number = each(0, removed - 1) })
  expect breaks("used twice", sri, db => db.logs.put(each(removed, removed + 1), new_log))
}

test "a log belongs to the member who entered it" {
  expect is_allowed(sri, db => enter_log(edit db))
  expect breaks(
    "who entered it",
    each(budi, Actor { ..sri, role: :newcomer }),
    db => enter_log(edit db),
  )
  expect breaks("who entered it", budi, db => change_log(edit db, waiting, log => {
    log.grower_id = "budi"
  }))
}

test "only a grader grades, and never their own log" {
  number = each(waiting, graded)
  expect is_allowed(grader, db => regrade(edit db, number, grader))
  other = each(sri, budi, manager, Actor { ..sri, role: :grader })
  expect breaks("grader grades", other, db => regrade(edit db, number, other))
}

test "a log can't be entered with a grade" {
  expect breaks("grader grades", sri, db => {
    enter_log(edit db)
    regrade(edit db, db.last_log_number, grader)
  })
}

test "a log keeps every grade, with who gave it and when" {
  expect breaks(
    "keeps every grade",
    grader,
    db => change_log(edit db, graded, log => log.gradings.clear()),
  )
  expect breaks("keeps every grade", grader, db => change_log(edit db, graded, log => {
    log.gradings[0].grade = :d
  }))

  expect breaks("keeps every grade", grader, db => {
    regrade(edit db, graded, grader)
    change_log(edit db, graded, log => { log.gradings[0].grade = :d })
  })

  expect breaks("keeps every grade", grader, db => regrade(edit db, graded, manager))
  expect breaks("keeps every grade", grader, db => regrade(edit db, graded, Actor {
    ..grader,
    at: noon - 1h,
  }))
}

test "a log is corrected by a grader, or by its grower until it's graded" {
  (actor, number, may) = each(
    (sri, waiting, true),
    (sri, graded, false),
    (budi, waiting, false),
    (manager, graded, false),
    (grader, graded, true),
  )

  expect may == is_allowed(actor, db => db.logs.remove(number))
  expect may == is_allowed(actor, db => lengthen(edit db, number))
}

test "nobody regrades, remeasures or removes a log once a sale is recorded" {
  (actor, number) = (each(grader, sri, manager), each(sold, canceled))
  expect not is_allowed(actor, db => regrade(edit db, number, actor))
  expect not is_allowed(actor, db => db.logs.remove(number))
  expect not is_allowed(actor, db => lengthen(edit db, number))
  expect breaks("once a sale", actor, db => change_log(edit db, number, log => {
    log.fate = :unsold
  }))

  // For a grader, the lock is all that's in the way.
  expect breaks("once a sale", grader, db => regrade(edit db, number, grader))
  expect breaks("once a sale", grader, db => db.logs.remove(number))
  expect breaks("once a sale", grader, db => lengthen(edit db, number))
}

test "only its grower sells a log, once it's graded, and in one sale at a time" {
  expect is_allowed(sri, db => sell(edit db, each(graded, canceled), "second"))
  expect is_allowed(sri, db => sell(edit db, sold, "first", grade: :d))
  expect breaks("grower sells", sri, db => sell(edit db, each(waiting, sold), "second"))
  other = each(budi, grader, manager)
  expect breaks("grower sells", other, db => sell(edit db, each(graded, sold), "first", grade: :d))
}

test "a log can't be entered as sold, and a sale can't be recorded in another's name" {
  expect breaks("grower sells", sri, db => {
    enter_log(edit db)
    sell(edit db, db.last_log_number, "second")
  })

  expect breaks("grower sells", each(budi, manager), db => db.sales.put("second", new_sale))
}

test "only a grader or a manager changes buyers and prices" {
  (actor, may) = each((grader, true), (manager, true), (sri, false))
  expect may == is_allowed(actor, db => db.buyers.put("mill", Buyer { ..mill, place: "Jepara" }))
  hauled = Buyer { ..mill, haulage: Haulage { per_delivery: 1, per_cubic_meter: 0 } }
  expect may == is_allowed(actor, db => db.buyers.put("mill", hauled))
  signed = PostedPrices { ..posted, poster_id: actor.id }
  expect may == is_allowed(actor, db => db.price_lists.put(("mill", "2"), signed))
}

type Letter = small(Small) | capital(Small)
type Small = u8 where 'a' <= it <= 'e'

table Gap   | text: Str {
  nothing   | ""
  space     | " "
  tab       | "\t"
  no_break  | "\u{a0}"
  wide      | "\u{2003}"
  invisible | "\u{200b}"
}

// A name as someone might type it, and then its letters alone.
fn spell(keys: [(Gap, Letter)]) -> (Text, Text) {
  var typed = "", letters = ""
  for (gap, letter) in keys {
    (small, shown) = match letter {
      :small(it) => (it, it)
      :capital(it) => (it, it - 32)
    }

    typed.add("{gap.text}{Char(shown)}")
    letters.add("{Char(small)}")
  }

  (typed, letters)
}

test "two names are the same just if they have the same letters" (
  first: List<(Gap, Letter)>,
  second: List<(Gap, Letter)>,
) {
  ((typed, letters), (other_typed, other_letters)) = (spell(first), spell(second))
  expect name_key(typed) == name_key(letters)
  expect (name_key(typed) == name_key(other_typed)) == (letters == other_letters)
}

test "no buyer is given another's name, though namesakes that are saved can still be edited" {
  twin = Buyer { ..mill, name: "M ill" }
  expect breaks("another's name", grader, db => db.buyers.put("twin", twin))

  var before = sample_state()
  before.buyers.put("twin", twin)
  closed = Buyer { ..twin, is_buying: false }
  expect broken_rule_from(before, grader, db => db.buyers.put("twin", closed)) is none
}

test "a buyer is never removed" {
  expect breaks("buyer is never removed", each(grader, manager), db => db.buyers.remove("mill"))
}

test "a price list is for a known buyer, under today's date and the name of who posted it" {
  expect breaks("known buyer", grader, db => db.price_lists.put(("unknown", "2"), posted))
  poster = each(manager, Actor { ..grader, at: noon + 12h })  // That's midnight in Java.
  expect breaks("known buyer", poster, db => db.price_lists.put(("mill", "2"), posted))
}

test "a price list is never rewritten" {
  rewritten = PostedPrices { ..posted, poster_id: "dewi" }
  expect breaks("never rewritten", manager, db => db.price_lists.put(("mill", "1"), rewritten))
  expect breaks("never rewritten", manager, db => db.price_lists.remove(("mill", "1")))
}

test "only its grower enters or changes a payment" {
  (actor, may) = each((sri, true), (budi, false), (manager, false))
  expect may == is_allowed(actor, db => db.payments.remove("first"))
  expect may == is_allowed(actor, db => pay(edit db, each("first", "mistaken"), sri))
  expect may or breaks("changes a payment", actor, db => pay(edit db, "first", actor))
}

test "only its grower or a manager takes a log out of its sale" {
  (actor, may) = each((sri, true), (manager, true), (budi, false), (grader, false))
  expect may == is_allowed(actor, db => cancel(edit db, sold, "first", actor))
  expect may or breaks("out of its sale", actor, db => take_out(edit db, sold))
  expect breaks("out of its sale", actor, db => take_out(edit db, graded))
}

test "a sale is never removed, and keeps its grower, buyer, day and prices" {
  (actor, id) = (each(sri, budi, manager), each("first", "mistaken"))
  expect breaks("sale is never removed", actor, db => db.sales.remove(id))
  altered = each(
    Sale { ..new_sale, prices: none },
    Sale { ..new_sale, buyer_id: "another mill" },
    Sale { ..new_sale, day: time.date(noon - 24h) },
  )
  expect breaks("keeps its grower", actor, db => change_sale(edit db, id, sale => {
    sale = Sale { ..altered, canceler_id: sale.canceler_id }
  }))

  expect breaks("keeps its grower", budi, db => change_sale(edit db, id, sale => {
    sale.grower_id = "budi"
  }))
}

test "a sale is recorded for a day that has come, at the buyer's prices of that day" {
  false_sale = each(
    Sale { ..new_sale, day: time.date(noon + 24h) },
    Sale { ..new_sale, day: time.date(noon - 24h) },  // The mill had no list yet.
    Sale { ..new_sale, prices: none },
  )
  expect breaks("day that has come", sri, db => db.sales.put("second", false_sale))
}

test "a sale is canceled for good, in their own name, by its grower or a manager" {
  outsider = each(budi, grader)
  expect breaks("for good", outsider, db => change_sale(edit db, "first", sale => {
    sale.canceler_id = outsider.id
  }))

  expect breaks("for good", manager, db => cancel(edit db, sold, "first", sri))
  expect breaks("for good", manager, db => change_sale(edit db, "mistaken", sale => {
    sale.canceler_id = each(none, some("dewi"))
  }))

  born_canceled = Sale { ..new_sale, canceler_id: "dewi" }
  expect breaks("for good", sri, db => db.sales.put("second", born_canceled))
}

test "a log joins a sale as that's recorded, and was graded by its day" {
  expect breaks("joins a sale", sri, db => sell(edit db, graded, "first"))
  expect breaks("joins a sale", sri, db => {
    sell(edit db, graded, "second")
    db.sales.put("second", Sale { ..new_sale, day: time.date(noon - 24h), prices: none })
  })
}

test "our grade in a sale is the last one given by its day, and never changes" {
  var before = sample_state()
  late = Grading { grade: :c, note: "", grader_id: "joko", at: noon + 12h }  // Midnight in Java.
  change_log(edit before, graded, log => log.gradings.push(late))
  (number, sale_id) = each((graded, "second"), (sold, "first"))
  ours: Grade? = each(some(Grade.a), some(Grade.c), some(Grade.d))
  broken = broken_rule_from(before, sri, db => sell(edit db, number, sale_id, ours: ours))
  expect if ours == Grade.a { broken is none } else { broken?.contains("by its day, and") == true }

  // That would go by the latest grade.
  unsaid = broken_rule_from(before, sri, db => sell(edit db, graded, "second", ours: none))
  expect unsaid?.contains("by its day, and") == true
}

test "a log stays in its sale unless that's canceled" {
  expect breaks("stays in its sale", each(sri, manager), db => take_out(edit db, sold))
}

test "a sale is given a list of its logs, as they stood, just when it's canceled" {
  (rule, right) = ("list of its logs", as_listed(sold))
  expect breaks(rule, sri, db => {
    cancel(edit db, sold, "first", sri)
    db.canceled_logs.remove("first")
  })

  for wrong in [
    List<CanceledLog>(),
    [right, right],
    [as_listed(graded)],
    [CanceledLog { ..right, ours: :b }],
    [CanceledLog { ..right, theirs: :a }],
    [CanceledLog { ..right, measures: Measures { diameter: 25, length: 300 } }],
  ] {
    expect breaks(rule, sri, db => {
      cancel(edit db, sold, "first", sri)
      db.canceled_logs.put("first", wrong)
    })
  }

  expect breaks(rule, sri, db => db.canceled_logs.put("first", [right]))

  var before = sample_state()
  before.canceled_logs.remove("mistaken")  // As if it was canceled before lists were kept.
  broken = broken_rule_from(before, sri, db => db.canceled_logs.put("mistaken", []))
  expect broken?.contains(rule) == true
}

test "a canceled sale's list of logs never changes" {
  (rule, actor) = ("list of logs never changes", each(sri, manager))
  expect breaks(rule, actor, db => db.canceled_logs.remove("mistaken"))
  expect breaks(rule, actor, db => db.canceled_logs.put("mistaken", [as_listed(sold)]))
}

test "a grower has no more than so many logs waiting for a grade" {
  (count, may) = each((1_999, true), (2_000, false))  // One is waiting already.
  broken = broken_rule(sri, db => {
    for _ in 0..count { enter_log(edit db) }
  })

  expect if may { broken is none } else { broken?.contains("logs waiting") == true }
}

test "a grower cancels no more than so many of their own sales" {
  (actor, earlier, may) =
    each((sri, 99, true), (sri, 100, false), (Actor { ..sri, role: :manager }, 100, true))
  var before = sample_state()  // This has one that she has canceled.
  for i in 1..earlier {
    before.sales.put("old {i}", Sale { ..new_sale, canceler_id: "sri" })
  }

  broken = broken_rule_from(before, actor, db => cancel(edit db, sold, "first", actor))
  expect if may { broken is none } else { broken?.contains("of their own sales") == true }
}

test "a newcomer changes no log, sale or payment" {
  demoted = Actor { ..sri, role: :newcomer }
  expect breaks("a newcomer", demoted, db => lengthen(edit db, waiting))
  expect breaks("a newcomer", demoted, db => db.sales.put("second", new_sale))
  expect breaks("a newcomer", demoted, db => db.payments.remove("first"))
}

test "a sold log is graded, and in a sale by its grower to its buyer" {
  lost = Fate.sold(Sold { sale_id: "unknown", buyer_id: "mill", grade: :b })
  expect not is_allowed(sri, db => change_log(edit db, graded, log => { log.fate = lost }))
  astray = Fate.sold(Sold { sale_id: "first", buyer_id: "another mill", grade: :b })
  expect breaks("a sold log", sri, db => change_log(edit db, sold, log => { log.fate = astray }))
}

test "a canceled sale has no logs left in it" {
  expect breaks("no logs left", sri, db => {
    db.canceled_logs.put("first", [as_listed(sold)])
    change_sale(edit db, "first", sale => { sale.canceler_id = "sri" })
  })
}

test "a sale is to a known buyer" {
  stray = Sale { ..new_sale, buyer_id: "unknown", prices: none }
  expect breaks("to a known buyer", sri, db => db.sales.put("second", stray))
}

test "a payment belongs to its sale's grower" {
  expect breaks("sale's grower", budi, db => pay(edit db, each("mistaken", "unknown"), budi))
}
