// How a saved sale may change. `State.rules` applies each of these to every sale that a change
// touches. `was` is none for a sale that's being recorded, and `now` for one that's being removed.
import ../share/java_time { date_in_java }
import ./log_rules { Actor }
import ./price_lists { prices_on }
import ./sold_logs { logs_to_cancel }
import ./state { CanceledLog, Sale, State, TeakLog }

// `before` is the data as it was when the change began.
pub fn starts_truly(actor: Actor, before: State, was: Sale?, now: Sale?) -> Bool {
  if was is not none { return true }
  sale = now else return true
  sale.day <= date_in_java(actor.at) and sale.prices == prices_on(before, sale.buyer_id, sale.day)
}

pub fn keeps_terms(was: Sale?, now: Sale?) -> Bool {
  earlier = was else return true
  sale = now else return false
  sale == Sale { ..earlier, canceler_id: sale.canceler_id }
}

pub fn may_cancel(actor: Actor, was: Sale?, now: Sale?) -> Bool {
  sale = now else return true
  earlier = was else return sale.canceler_id is none
  sale.canceler_id == earlier.canceler_id
    or (earlier.canceler_id is none
      and sale.canceler_id == actor.id
      and (actor.id == earlier.grower_id or actor.role == :manager))
}

// This is applied to each new list of a canceled sale's logs.
pub fn lists_truly(before: State, after: State, id: Str, list: List<CanceledLog>?) -> Bool {
  before.sales.get(id)?.canceler_id is none
    and after.sales.get(id)?.canceler_id is not none
    and list == logs_to_cancel(before, id)
}

// ## A sale's logs
// These are applied to every log that a change touches.

pub fn joins_in_time(before: State, after: State, was: TeakLog?, now: TeakLog?) -> Bool {
  log = now else return true
  sold = log.sold() else return true
  if was?.sold()?.sale_id == sold.sale_id { return true }
  sale = after.sales.get(sold.sale_id) else return false
  not before.sales.has(sold.sale_id)
    and log.gradings.any(grading => date_in_java(grading.at) <= sale.day)
}

// Otherwise a grader who heard what the buyer had called a log could hide the downgrade.
pub fn counts_days_grade(after: State, was: TeakLog?, now: TeakLog?) -> Bool {
  log = now else return true
  sold = log.sold() else return true
  if was?.sold()?.sale_id == sold.sale_id { return log.grade_in_sale() == was?.grade_in_sale() }
  sale = after.sales.get(sold.sale_id) else return false
  log.grade_in_sale() == log.gradings.last_where(it => date_in_java(it.at) <= sale.day)?.grade
}

// A grower who could take out just the downgraded logs could flatter a buyer, with no trace of it.
pub fn stays_in_sale(after: State, was: TeakLog?, now: TeakLog?) -> Bool {
  sold = was?.sold() else return true
  now?.sold()?.sale_id == sold.sale_id or after.sales.get(sold.sale_id)?.canceler_id is not none
}
