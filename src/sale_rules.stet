// The rules about sales: recording one, the logs in it, and canceling it.
import server/saved_state { Checks, Tx }
import ../share/java_time { date_in_java }
import ./price_lists { prices_on }
import ./sold_logs { logs_to_cancel }
import ./state { Actor, CanceledLog, Sale, State, TeakLog }

// The manager's list is sent whole, so one grower mustn't be able to lengthen it without end. Every
// other sale of theirs takes a graded log, or a manager.
pub const most_own_cancellations = 100

pub fn check_recording(actor: Actor, before: State, after: State, edit tx: Tx) {
  State { logs, sales, .. } = after

  kept_sellers = tx.keeps_rule(
    "only its grower sells a log, once it's graded, and in one sale at a time",
    logs.all_changes(before.logs, (_, was, now) => may_sell(actor, was, now))
      and sales.all_new_values(before.sales, sale => sale.grower_id, id => id == actor.id),
  )
  proved require kept_sellers

  kept_terms = tx.keeps_rule(
    "a sale is never removed, and keeps its grower, buyer, day and prices",
    sales.all_changes(before.sales, (_, was, now) => keeps_terms(was, now)),
  )
  proved require kept_terms

  kept_starts = tx.keeps_rule(
    "a sale is recorded for a day that has come, at the buyer's prices of that day",
    sales.all_changes(before.sales, (_, was, now) => starts_truly(actor, before, was, now)),
  )
  proved require kept_starts

  kept_joining = tx.keeps_rule(
    "a log joins a sale as that's recorded, and was graded by its day",
    logs.all_changes(before.logs, (_, was, now) => joins_in_time(before, after, was, now)),
  )
  proved require kept_joining

  kept_counting = tx.keeps_rule(
    "our grade in a sale is the last one given by its day, and never changes",
    logs.all_changes(before.logs, (_, was, now) => counts_days_grade(after, was, now)),
  )
  proved require kept_counting
}

pub fn check_canceling(actor: Actor, before: State, after: State, edit tx: Tx) {
  State { logs, sales, canceled_logs, .. } = after

  kept_cancelers = tx.keeps_rule(
    "only its grower or a manager takes a log out of its sale",
    logs.all_changes(before.logs, (_, was, now) => may_take_out(actor, was, now)),
  )
  proved require kept_cancelers

  kept_cancellations = tx.keeps_rule(
    "a sale is canceled for good, in their own name, by its grower or a manager",
    sales.all_changes(before.sales, (_, was, now) => may_cancel(actor, was, now)),
  )
  proved require kept_cancellations

  kept_leaving = tx.keeps_rule(
    "a log stays in its sale unless that's canceled",
    logs.all_changes(before.logs, (_, was, now) => stays_in_sale(after, was, now)),
  )
  proved require kept_leaving

  kept_listing = tx.keeps_rule(
    "a sale is given a list of its logs, as they stood, just when it's canceled",
    sales.all_changes(
      before.sales,
      (id, was, now) => was?.canceler_id == now?.canceler_id or canceled_logs.has(id),
    )
      and canceled_logs.all_changes(
        before.canceled_logs,
        (id, was, now) => was is not none or lists_truly(before, after, id, now),
      ),
  )
  proved require kept_listing

  kept_lists = tx.keeps_rule(
    "a canceled sale's list of logs never changes",
    canceled_logs.all_old_rows(before.canceled_logs, _ => false),
  )
  proved require kept_lists

  kept_few_canceled = tx.keeps_rule(
    "a grower cancels no more than so many of their own sales",
    sales.all_changes(before.sales, (_, was, now) => cancels_few(actor, after, was, now)),
  )
  proved require kept_few_canceled
}

// ## How one sale may change
// `was` is none for a sale that's being recorded, and `now` for one that's being removed.

// `before` is the data as it was when the change began.
fn starts_truly(actor: Actor, before: State, was: Sale?, now: Sale?) -> Bool {
  if was is not none { return true }
  sale = now else return true
  sale.day <= date_in_java(actor.at) and sale.prices == prices_on(before, sale.buyer_id, sale.day)
}

fn keeps_terms(was: Sale?, now: Sale?) -> Bool {
  earlier = was else return true
  sale = now else return false
  sale == Sale { ..earlier, canceler_id: sale.canceler_id }
}

fn may_cancel(actor: Actor, was: Sale?, now: Sale?) -> Bool {
  sale = now else return true
  earlier = was else return sale.canceler_id is none
  sale.canceler_id == earlier.canceler_id
    or (earlier.canceler_id is none
      and sale.canceler_id == actor.id
      and (actor.id == earlier.grower_id or actor.role == :manager))
}

fn cancels_few(actor: Actor, after: State, was: Sale?, now: Sale?) -> Bool {
  was?.canceler_id == now?.canceler_id
    or actor.role == :manager
    or after.sales.count_by(it => it.canceled_by_grower, actor.id) <= most_own_cancellations
}

// This is applied to each new list of a canceled sale's logs.
fn lists_truly(before: State, after: State, id: Str, list: List<CanceledLog>?) -> Bool {
  before.sales.get(id)?.canceler_id is none
    and after.sales.get(id)?.canceler_id is not none
    and list == logs_to_cancel(before, id)
}

// ## How one log may join and leave a sale

// This covers a change to the buyer's grade too.
fn may_sell(actor: Actor, was: TeakLog?, now: TeakLog?) -> Bool {
  log = now else return true
  :sold(sold) = log.fate else return true
  earlier = was else return false
  if earlier.fate == log.fate { return true }
  if earlier.fate is :sold(before) and before.sale_id != sold.sale_id { return false }
  actor.id == log.grower_id and not log.gradings.is_empty()
}

fn may_take_out(actor: Actor, was: TeakLog?, now: TeakLog?) -> Bool {
  log = now else return true
  if log.fate is not :sale_canceled or was?.fate == log.fate { return true }
  was?.sold() is not none and (actor.id == log.grower_id or actor.role == :manager)
}

fn joins_in_time(before: State, after: State, was: TeakLog?, now: TeakLog?) -> Bool {
  log = now else return true
  sold = log.sold() else return true
  if was?.sold()?.sale_id == sold.sale_id { return true }
  sale = after.sales.get(sold.sale_id) else return false
  not before.sales.has(sold.sale_id)
    and log.gradings.any(grading => date_in_java(grading.at) <= sale.day)
}

// Otherwise a grader who heard what the buyer had called a log could hide the downgrade.
fn counts_days_grade(after: State, was: TeakLog?, now: TeakLog?) -> Bool {
  log = now else return true
  sold = log.sold() else return true
  if was?.sold()?.sale_id == sold.sale_id { return log.grade_in_sale() == was?.grade_in_sale() }
  sale = after.sales.get(sold.sale_id) else return false
  log.grade_in_sale() == log.gradings.last_where(it => date_in_java(it.at) <= sale.day)?.grade
}

// A grower who could take out just the downgraded logs could flatter a buyer, with no trace of it.
fn stays_in_sale(after: State, was: TeakLog?, now: TeakLog?) -> Bool {
  sold = was?.sold() else return true
  now?.sold()?.sale_id == sold.sale_id or after.sales.get(sold.sale_id)?.canceler_id is not none
}

// ## How sales agree with logs and buyers

pub fn check_invariants(before: State, after: State, edit checks: Checks) {
  State { logs, buyers, sales, .. } = after
  is_in_sale = logs.all_changes(before.logs, (_, _, now) => {
    log = now else return true
    agrees_with_sale(after, log)
  })

  kept_in_sale =
    checks.keeps_rule("a sold log is graded, and in a sale by its grower to its buyer", is_in_sale)
  proved require kept_in_sale

  is_emptied = sales.all_changes(before.sales, (id, _, now) => {
    (now is some(sale) and sale.canceler_id is none) or logs.count_by(it => it.sale, id) == 0
  })

  kept_emptied = checks.keeps_rule("a canceled sale has no logs left in it", is_emptied)
  proved require kept_emptied

  has_buyer = sales.all_new_values(before.sales, sale => sale.buyer_id, id => buyers.has(id))
  kept_buyers = checks.keeps_rule("a sale is to a known buyer", has_buyer)
  proved require kept_buyers
}

fn agrees_with_sale(db: State, log: TeakLog) -> Bool {
  sold = log.sold() else return true
  sale = db.sales.get(sold.sale_id) else return false
  sale.grower_id == log.grower_id
    and sale.buyer_id == sold.buyer_id
    and sale.canceler_id is none
    and log.grade() is not none
}

pub spec fn is_valid(db: State) -> Bool {
  logs_agree = every number: Int {
    if db.logs.row(number) is some(log) and log.fate is :sold(sold) {
      db.sales.row(sold.sale_id) is some(sale)
        and sale.grower_id == log.grower_id
        and sale.buyer_id == sold.buyer_id
        and sale.canceler_id is none
        and not log.gradings.is_empty()
    }
  }

  buyers_are_known = every id: Text {
    if db.sales.row(id) is some(sale) { db.buyers.row(sale.buyer_id) is not none }
  }

  logs_agree and buyers_are_known
}
