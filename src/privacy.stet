// Proves that a secret makes no difference to what someone is sent, even to a count or a refusal.
// Nothing calls this code. Each function asks, changes the secret, and asks again.
import calls { CallError, Seen }
import error
import server/backend { User }
import server/private_rows { Private }
import ../share/loads { Offer, Piece }
import ../share/plan { Choices, LoadLog, Plan }
import ../share/receipt_lines { Line }
import ./access
import ./account { Me }
import ./buyers { BuyerReport }
import ./corrections
import ./grading
import ./logs { ListedLog, LogStory, ReadyLog }
import ./offers
import ./payments { PaymentRecord }
import ./plans
import ./receipts { Receipt, Summary }
import ./sight
import ./state { CanceledLog, Payment, Sale, Sold, State, TeakLog }

// Every query that takes the saved data. Add a case for each new one.
pub type Query =
  | me
  | buyers
  | buyer(Text)
  | yard
  | own_logs
  | ready_logs
  | log(Int)
  | offers(List<Piece>)
  | plan(List<LoadLog>, Choices)
  | sales
  | sale(Text)
  | canceled_lines(Text)
  | payments(Text)

type Reply =
  | me(Me)
  | buyers(List<BuyerReport>)
  | buyer(BuyerReport)
  | logs(List<ListedLog>)
  | ready_logs(List<ReadyLog>)
  | log(LogStory)
  | offers(List<Offer>)
  | plan(Plan)
  | sales(List<Summary>)
  | sale(Receipt)
  | lines(List<Line>)
  | payments(PaymentRecord)

type Outcome<T> = replied(T) | refused(CallError) | failed(error.Error)

fn outcome<T>(call: fn() -> T fails CallError | error.Error) -> Outcome<T> {
  reply = call() catch failure {
    return match failure {
      CallError(it) => :refused(it)
      error.Error(it) => :failed(it)
    }
  }

  :replied(reply)
}

fn ask(user: User, db: State, query: Query) -> Outcome<Reply> {
  outcome(() => answer(user, db, query))
}

fn try_cancel(user: User, db: State, seen: Seen<Receipt>) -> Outcome<()> {
  var scratch = copy db

  // allow(lost-edit): only the answer is wanted.
  outcome(() => corrections.cancel(user, edit scratch, seen))
}

fn answer(user: User, db: State, query: Query) -> Reply {
  match query {
    :me => :me(account.me(user, db))
    :buyers => :buyers(buyers.list(user, db))
    :buyer(id) => :buyer(buyers.one(user, db, id))
    :yard => :logs(grading.yard(user, db))
    :own_logs => :logs(logs.mine(user, db))
    :ready_logs => :ready_logs(logs.ready(user, db))
    :log(number) => :log(logs.one(user, db, number))
    :offers(load) => :offers(offers.compare(user, db, load))
    :plan(load, choices) => :plan(plans.best(user, db, load, choices))
    :sales => :sales(receipts.list(user, db))
    :sale(id) => :sale(receipts.one(user, db, id))
    :canceled_lines(id) => :lines(receipts.canceled_lines(user, db, id))
    :payments(id) => :payments(payments.by_buyer(user, db, id))
  }
}

// ## The proofs

// Entering, changing or removing someone else's payment changes no query's answer.
pub fn hides_payment(
  user: User,
  edit db: State,
  query: Query,
  id: Text,
  other: Private<Payment>?,
) -> ProofOnly<Bool> fails nothing {
  claim result

  if db.payments.get(id)?.owner == user.id or other?.owner == user.id { return proof_only(true) }
  before = ask(user, db, query)
  sales_before = sales_behind(user, db, query)
  if other is some(payment) { db.payments.put(id, payment) } else { db.payments.remove(id) }
  sales_after = sales_behind(user, db, query)
  prove identical(sales_before, sales_after)
  after = ask(user, db, query)
  prove if query is :payments(_) { identical(before, after) }
  proof_only(identical(before, after))
}

// What a buyer paid is worked out from these sales alone, so the proof above compares them first.
// No other query needs that step.
fn sales_behind(user: User, db: State, query: Query) -> Outcome<List<Summary>>? {
  :payments(buyer_id) = query else return none
  outcome(() => payments.sales_to(db, user, buyer_id))
}

// Not even the user's own payment changes an estimate, a card, a plan or the list of buyers. It
// shows only in sales and in what their buyers paid.
pub fn ignores_payment(
  user: User,
  edit db: State,
  query: Query,
  id: Text,
  other: Private<Payment>?,
) -> ProofOnly<Bool> fails nothing {
  claim result

  before = ask(user, db, query)
  if other is some(payment) { db.payments.put(id, payment) } else { db.payments.remove(id) }
  after = ask(user, db, query)
  proof_only(query is :sales | :sale(_) | :payments(_) or identical(before, after))
}

// A manager who cancels a sale sends back what they saw of it, so they could send a guess at its
// payment. The answer is the same whether or not it's right.
pub fn hides_payment_from_canceler(
  user: User,
  edit db: State,
  seen: Seen<Receipt>,
  id: Text,
  other: Private<Payment>?,
) -> ProofOnly<Bool> fails nothing {
  claim result

  if db.payments.get(id)?.owner == user.id or other?.owner == user.id { return proof_only(true) }
  before = try_cancel(user, db, seen)
  paid_before = access.own_payment(db, user, seen.value.summary.id)
  if other is some(payment) { db.payments.put(id, payment) } else { db.payments.remove(id) }
  paid_after = access.own_payment(db, user, seen.value.summary.id)
  prove paid_before == paid_after
  after = try_cancel(user, db, seen)
  proof_only(identical(before, after))
}

// A sale that the user may not see could be any other such sale, or none. A proof can't tell that
// an index finds the same rows in a changed table, so `receipts.list` and `payments.by_buyer` are
// left to their own claims and to access.tests.
pub fn hides_sale(
  user: User,
  edit db: State,
  query: Query,
  id: Text,
  other: Sale?,
) -> ProofOnly<Bool> fails nothing {
  claim result

  spec is_seen = sight.sees_sale(user, db.sales.row(id)) or sight.sees_sale(user, other)
  before = ask(user, db, query)
  if other is some(sale) { db.sales.put(id, sale) } else { db.sales.remove(id) }
  after = ask(user, db, query)
  proof_only(is_seen or query is :sales | :payments(_) or identical(before, after))
}

// A canceled sale's list of logs changes no answer but the one that asks for it, so it counts
// toward nothing. It doesn't change that one either, for someone who may not see the sale.
pub fn hides_canceled_logs(
  user: User,
  edit db: State,
  query: Query,
  id: Text,
  other: List<CanceledLog>?,
) -> ProofOnly<Bool> fails nothing {
  claim result

  spec is_seen =
    query is :canceled_lines(asked) and asked == id and sight.sees_sale(user, db.sales.row(id))
  before = ask(user, db, query)
  if other is some(list) { db.canceled_logs.put(id, list) } else { db.canceled_logs.remove(id) }
  after = ask(user, db, query)
  proof_only(is_seen or identical(before, after))
}

// Asking for a log by its number tells nothing of one that the user may not see, even that it
// exists.
pub fn hides_log(
  user: User,
  edit db: State,
  asked: Int,
  number: Int,
  other: TeakLog?,
) -> ProofOnly<Bool> fails nothing {
  claim result

  spec is_seen = sight.sees_log(user, db.logs.row(number)) or sight.sees_log(user, other)
  before = ask(user, db, :log(asked))
  if other is some(log) { db.logs.put(number, log) } else { db.logs.remove(number) }
  after = ask(user, db, :log(asked))
  proof_only(is_seen or identical(before, after))
}

// A grader sees that a log is sold, but not in which sale, to whom or as what grade.
pub fn hides_verdict(
  user: User,
  edit db: State,
  asked: Int,
  number: Int,
  other: Sold,
) -> ProofOnly<Bool> fails nothing {
  claim result

  log = db.logs.get(number) else return proof_only(true)
  spec is_seen = log.fate is not :sold(_) or sight.sees_sales_of(user, log.grower_id)
  before = ask(user, db, :log(asked))
  db.logs.put(number, TeakLog { ..log, fate: :sold(other) })
  after = ask(user, db, :log(asked))
  proof_only(is_seen or identical(before, after))
}
