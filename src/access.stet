// Who may see and do what. Queries and mutations get their rows from these functions, and don't
// test the user themselves.
import calls
import server/backend { User }
import server/private_rows
import ../share/prices { Amount }
import ./log_rules { most_waiting_logs }
import ./roles { Role }
import ./sale_rules { most_own_cancellations }
import ./sight
import ./state { Buyer, CanceledLog, Sale, State, TeakLog }

pub table Right | refusal: Str {
  take_part     | "The cooperative's manager hasn't let you in yet."
  see_all_logs  | "Only a grader or the manager can see everyone's logs."
  grade         | "Only a grader can give the cooperative's grade."
  keep_buyers   | "Only a grader or the manager can change buyers and their prices."
  audit_sales   | "Only the manager can see everyone's sales."
  manage_people | "Only the manager can do that."
}

table role_may(role: Role, right: Right) -> Bool {
  :newcomer           | _                              => false
  _                   | :take_part                     => true
  :grader or :manager | :see_all_logs or :keep_buyers  => true
  :grader             | :grade                         => true
  :manager            | :audit_sales or :manage_people => true
  _                   | _                              => false
}

pub fn may(user: User, right: Right) -> Bool { role_may(roles.with_rank(user.role), right) }

pub fn permit(user: User, right: Right) {
  if not may(user, right) { fail calls.forbidden(right.refusal) }
}

// ## Logs

pub fn own_logs(db: State, user: User) -> List<(Int, TeakLog)> {
  permit(user, :take_part)
  db.logs.all_with_key(it => it.grower, user.id).to_list()
}

// Everyone's logs that haven't been sold.
pub fn yard(db: State, user: User) -> List<(Int, TeakLog)> {
  permit(user, :see_all_logs)
  db.logs.all_by(it => it.in_yard).to_list()
}

pub fn count_to_grade(db: State, user: User) -> Int {
  if not may(user, :grade) { return 0 }
  yard(db, user)
    .count(((_, saved)) => saved.grade() is none and log_refusal(user, saved, :grade) is none)
}

// Call this once the logs are added, since a change that fails saves nothing.
pub fn check_waiting_logs(db: State, user: User) {
  if db.logs.count_by(it => it.waiting, user.id) > most_waiting_logs {
    limit = most_waiting_logs.with_commas()
    fail calls.invalid("Only {limit} of your logs can wait for a grade. Have some graded first.")
  }
}

// To correct a log is to remeasure or remove it.
pub type LogAction = see | grade | correct | sell

type Stage = waiting | graded | sold | sale_canceled

fn stage_of(saved: TeakLog) -> Stage {
  match saved.fate {
    :unsold => if saved.gradings.is_empty() { :waiting } else { :graded }
    :sold(_) => :sold
    :sale_canceled => :sale_canceled
  }
}

// Returns why the user may not do this to a log that they can see, or none if they may. Queries ask
// this too, so the page offers only what the server would allow.
pub fn log_refusal(user: User, saved: TeakLog, action: LogAction) -> Str? {
  log_refusals(
    action,
    is_own: saved.grower_id == user.id,
    is_grader: may(user, :grade),
    stage: stage_of(saved),
  )
}

const locked = "A sale has been recorded for this log, so it can't be changed."

// The first row that matches wins.
table log_refusals(action: LogAction, is_own: Bool, is_grader: Bool, stage: Stage) -> Str? {
  :see     | _     | _     | _              => none
  :sell    | false | _     | _              => "Only its grower can record a log's sale."
  :sell    | _     | _     | :waiting       => "A log has to be graded before it's sold."
  :sell    | _     | _     | :sold          => "That log has already been sold."
  :sell    | _     | _     | _              => none
  _        | _     | _     | :sold          => locked
  _        | _     | _     | :sale_canceled => locked
  _        | false | true  | _              => none
  :grade   | _     | false | _              => "Only a grader can give the cooperative's grade."
  :grade   | _     | _     | _              => "You can't grade your own log. Ask another grader."
  :correct | true  | _     | :waiting       => none
  :correct | true  | _     | _              => "This log is graded, so ask a grader to correct it."
  :correct | _     | _     | _              => "Only its grower or a grader can correct a log."
}

// Returns the log if the user may do `action` to it. A grower can't tell another's log from one
// that doesn't exist.
pub fn log(db: State, user: User, number: Int, action: LogAction) -> TeakLog {
  // `State.rules` would hold if everything were refused, so this says just when it isn't.
  claim succeeds
    == (db.logs.row(number) is some(saved) and sight.may_do_to_log(user, saved, action))
  claim if succeeds {
    db.logs.row(number) is some(saved) and identical(result, saved)
  }

  permit(user, :take_part)
  missing = calls.not_found("That log can't be found. It may have been removed.")
  saved = db.logs.get(number) else fail missing
  if saved.grower_id != user.id and not may(user, :see_all_logs) { fail missing }
  if log_refusal(user, saved, action) is some(reason) { fail calls.forbidden(reason) }
  saved
}

// ## Buyers
// Every member may see every buyer, with their prices and their grading record.

pub fn buyers(db: State, user: User) -> List<(Text, Buyer)> {
  permit(user, :take_part)
  db.buyers.all_by(it => it.name).to_list()
}

pub fn buyer(db: State, user: User, id: Str, needed: Right) -> Buyer {
  permit(user, needed)
  db.buyers.get(id) else fail calls.not_found("There's no such buyer.")
}

// ## Sales
// A false sale would skew everyone's estimates, so the manager can look into any of them.

pub fn may_see_sales_of(user: User, grower_id: Str) -> Bool {
  grower_id == user.id or may(user, :audit_sales)
}

pub fn sales(db: State, user: User) -> List<(Text, Sale)> {
  permit(user, :take_part)
  if may(user, :audit_sales) { return db.sales.all().to_list() }
  db.sales.all_with_key(it => it.grower, user.id).to_list()
}

pub type SaleAction = see | correct | cancel

table sale_refusals(action: SaleAction, is_own: Bool, is_canceled: Bool) -> Str? {
  :see     | _     | _    => none
  _        | _     | true => "That sale has been canceled."
  :correct | false | _    => "Only its grower can correct a sale."
  _        | _     | _    => none
}

pub fn sale(db: State, user: User, id: Str, action: SaleAction) -> Sale {
  claim succeeds == (db.sales.row(id) is some(saved) and sight.may_do_to_sale(user, saved, action))
  claim if succeeds { db.sales.row(id) is some(saved) and identical(result, saved) }

  permit(user, :take_part)
  missing = calls.not_found("That sale can't be found.")
  saved = db.sales.get(id) else fail missing
  if not may_see_sales_of(user, saved.grower_id) { fail missing }
  refusal = sale_refusals(
    action,
    is_own: saved.grower_id == user.id,
    is_canceled: saved.canceler_id is not none,
  )
  if refusal is some(reason) { fail calls.forbidden(reason) }
  saved
}

// This is empty unless the sale was canceled, and its list kept.
pub fn canceled_logs(db: State, user: User, sale_id: Str) -> List<CanceledLog> {
  _ = sale(db, user, sale_id, :see)
  db.canceled_logs.get(sale_id) else []
}

// Call this once the sale is canceled, since a change that fails saves nothing.
pub fn check_cancellations(db: State, user: User) {
  if may(user, :audit_sales) { return }
  if db.sales.count_by(it => it.canceled_by_grower, user.id) > most_own_cancellations {
    fail calls.forbidden("You've canceled too many sales. Ask the manager to cancel this one.")
  }
}

// This is the only function that can look inside a payment, as main.stet claims.
pub fn own_payment(db: State, user: User, sale_id: Str) -> Amount? {
  claim if result is not none { db.payments.get(sale_id)?.owner == user.id }

  payment = try db.payments.get(sale_id)
  payment.read(private_rows.read_as(user.id))?.amount
}
