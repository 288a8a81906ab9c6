// What the server saves, and the rules that it follows. Rows are held in memory, and each change is
// synced to a log on disk before the reply is sent.
import time
import unicode
import server/members
import server/private_rows { Private }
import server/saved_state
import server/store
import ../share/grades { Grade }
import ../share/haulage { Haulage }
import ../share/java_time { date_in_java }
import ../share/prices { Amount, PriceList }
import ../share/timber { Measures }
import ./log_rules { Actor }
import ./roles { Role }
import ./sale_rules

// A form shows the message that follows each `where`.
pub type Name = Text
  where not it.is_blank() and it.char_count() <= 100, "Enter a name of up to 100 characters."

pub type Note = Text where it.char_count() <= 200, "Keep this to 200 characters."

pub data OpenInvitation { sender_id: Text }  // Whoever sent it last.

pub data Grading { grade: Grade, note: Note, grader_id: Text, at: Moment }

pub data Sold {
  sale_id: Text,
  buyer_id: Text,
  grade: Grade,  // The one that the buyer gave.

  // Our grade on the sale's day. Sales that were saved without it go by the log's latest.
  ours: Grade? = none,
}

// A log whose sale was canceled can be sold again, but stays locked.
pub type Fate = unsold | sold(Sold) | sale_canceled

pub data TeakLog {
  grower_id: Text,
  measures: Measures,
  gradings: List<Grading> = [],  // The last of these stands.
  fate: Fate = :unsold,
}

pub fn TeakLog.is_locked(self) -> Bool { @fate is not :unsold }

pub fn TeakLog.sold(self) -> Sold? {
  if @fate is :sold(sold) { sold } else { none }
}

// The cooperative's grade, or none while the log waits for one.
pub fn TeakLog.grade(self) -> Grade? { @gradings.last()?.grade }

// The last grade that was given by the end of that day.
pub fn TeakLog.grade_on(self, day: time.Date) -> Grade? {
  @gradings.last_where(it => date_in_java(it.at) <= day)?.grade
}

// The cooperative's grade as the log's sale counts it, or none if it isn't sold.
pub fn TeakLog.grade_in_sale(self) -> Grade? {
  sold = try @sold()
  if sold.ours is none { @grade() } else { sold.ours }
}

pub data LogIndexes {
  grower: store.Index<Text>,
  waiting: store.Index<Text>,  // By grower, until it's graded.
  in_yard: store.Index<Int>,
  sale: store.Index<Text>,
  move: store.Index<(Text, Int, Int)>,  // The buyer's id, our grade and their grade.
}

pub LogIndexes is store.Indexes<Int, TeakLog> {
  fn add_keys(edit self, number: Int, log: TeakLog) {
    @grower.add(log.grower_id)
    if log.gradings.is_empty() { @waiting.add(log.grower_id) }
    sold = log.sold() else return @in_yard.add(number)
    @sale.add(sold.sale_id)
    if log.grade_in_sale() is some(ours) { @move.add((sold.buyer_id, Int(ours), Int(sold.grade))) }
  }
}

pub data Buyer {
  name: Name,
  place: Note,
  phone: Note,
  is_buying: Bool = true,
  haulage: Haulage? = none,  // This is none until it's entered.
}

// Names that differ only in capitals or spacing have the same key.
pub fn name_key(name: Str) -> Text {
  pieces = unicode.split_where(name, unicode.is_default_ignorable).flat_map(unicode.words)
  unicode.name_key(pieces.join(""))
}

pub data BuyerIndexes { name: store.Index<Text> }

pub BuyerIndexes is store.Indexes<Text, Buyer> {
  fn add_keys(edit self, _id: Text, buyer: Buyer) { @name.add(name_key(buyer.name)) }
}

pub data PostedPrices { prices: PriceList, day: time.Date, poster_id: Text }

pub data Sale {
  grower_id: Text,
  buyer_id: Text,
  day: time.Date,
  prices: PriceList?,  // The buyer's list on that day, if they had one.
  canceler_id: Text? = none,
}

pub data SaleIndexes { grower: store.Index<Text>, canceled_by_grower: store.Index<Text> }

pub SaleIndexes is store.Indexes<Text, Sale> {
  fn add_keys(edit self, _id: Text, sale: Sale) {
    @grower.add(sale.grower_id)
    if sale.canceler_id == sale.grower_id { @canceled_by_grower.add(sale.grower_id) }
  }
}

// A log as it stood in a sale when that was canceled.
pub data CanceledLog { number: Int, measures: Measures, ours: Grade, theirs: Grade }

pub data Payment { amount: Amount }

// The office's lists are sent whole, so one grower mustn't be able to lengthen them without end.
// Every other row of theirs takes a grade or a manager.
pub const most_waiting_logs = 2_000
pub const most_own_cancellations = 100

pub type State {
  // By user id. Show these to others, and not email addresses.
  pub names: store.Table<Text, Name> = store.Table(),

  // By the invited member's id, until they accept. One sent before these were kept has no row.
  pub invitations: store.Table<Text, OpenInvitation> = store.Table(),

  // By the number that's written on the log's end. No number is given out twice.
  pub logs: store.Table<Int, TeakLog, store.InMemory, LogIndexes> = store.Table(),
  pub last_log_number: Int = 0,

  pub buyers: store.Table<Text, Buyer, store.InMemory, BuyerIndexes> = store.Table(),

  // By the buyer's id and then the list's, which puts them in the order that they were posted.
  pub price_lists: store.Table<(Text, Text), PostedPrices> = store.Table(),

  pub sales: store.Table<Text, Sale, store.InMemory, SaleIndexes> = store.Table(),
  pub payments: store.Table<Text, Private<Payment>> = store.Table(),  // By the sale's id.

  // By the sale's id. A sale that was canceled before these were kept has none.
  pub canceled_logs: store.Table<Text, List<CanceledLog>> = store.Table(),
}

pub State is store.Tables

pub const database = saved_state.Database<State>.new()

// Users sign in with an email address that they've shown is theirs. Their session is in a cookie.
pub const store_options: saved_state.Options = saved_state.Options {
  members: members.Options {
    token_transport: :cookie,
    names: :confirmed_emails,
    top_role: Role.manager.rank(),  // This lets one manager remove another who has left.
  },
}

pub State is saved_state.Stored {
  keeps_members = true
  keeps_jobs = true
  staff_role = Role.manager.rank()  // The lowest rank for an export that takes `Staff`.

  // This runs after every change, and if a rule is broken, nothing is saved. Each `proved require`
  // also has `stet prove` show that no mutation can break that rule.
  fn rules(before: State, after: State, edit tx: saved_state.Tx) {
    State {
      names,
      invitations,
      logs,
      last_log_number,
      buyers,
      price_lists,
      sales,
      payments,
      canceled_logs,
    } = after

    actor = Actor { id: tx.user_id, role: roles.with_rank(tx.role), at: tx.now }
    today = date_in_java(tx.now)

    only_own_name = names.all_changes(before.names, (member_id, _, _) => member_id == actor.id)
    tx.guard_rule(
      "only a manager can set someone else's name",
      only_own_name or actor.role == :manager,
    )

    // An account can change while no row here does, so this looks at them all.
    have_senders = invitations.all().values().all(it => {
      tx.members.get(it.sender_id) is some(sender)
        and roles.with_rank(sender.role) == :manager
        and not sender.disabled
    })

    tx.guard_rule("an invitation is open only while its sender is a manager", have_senders)

    // A number is written on a real log, so it stays taken even once that log is removed.
    kept_numbers = tx.keeps_rule(
      "no log's number is used twice",
      last_log_number >= before.last_log_number
        and logs.all_changes(before.logs, (number, was, _) => {
          was is not none or before.last_log_number < number <= last_log_number
        }),
    )
    proved require kept_numbers

    kept_growers = tx.keeps_rule(
      "a log belongs to the member who entered it",
      logs.all_changes(before.logs, (_, was, now) => log_rules.keeps_grower(actor, was, now)),
    )
    proved require kept_growers

    kept_graders = tx.keeps_rule(
      "only a grader grades, and never their own log",
      logs.all_changes(before.logs, (_, was, now) => log_rules.may_grade(actor, was, now)),
    )
    proved require kept_graders

    kept_history = tx.keeps_rule(
      "a log keeps every grade, with who gave it and when",
      logs.all_changes(before.logs, (_, was, now) => log_rules.keeps_history(actor, was, now)),
    )
    proved require kept_history

    kept_corrections = tx.keeps_rule(
      "a log is corrected by a grader, or by its grower until it's graded",
      logs.all_changes(before.logs, (_, was, now) => log_rules.may_correct(actor, was, now)),
    )
    proved require kept_corrections

    kept_locks = tx.keeps_rule(
      "nobody regrades, remeasures or removes a log once a sale is recorded",
      logs.all_changes(before.logs, (_, was, now) => log_rules.keeps_lock(was, now)),
    )
    proved require kept_locks

    kept_sellers = tx.keeps_rule(
      "only its grower sells a log, once it's graded, and in one sale at a time",
      logs.all_changes(before.logs, (_, was, now) => log_rules.may_sell(actor, was, now))
        and sales.all_new_values(before.sales, sale => sale.grower_id, id => id == actor.id),
    )
    proved require kept_sellers

    kept_cancelers = tx.keeps_rule(
      "only its grower or a manager takes a log out of its sale",
      logs.all_changes(before.logs, (_, was, now) => log_rules.may_cancel(actor, was, now)),
    )
    proved require kept_cancelers

    kept_terms = tx.keeps_rule(
      "a sale is never removed, and keeps its grower, buyer, day and prices",
      sales.all_changes(before.sales, (_, was, now) => sale_rules.keeps_terms(was, now)),
    )
    proved require kept_terms

    kept_starts = tx.keeps_rule(
      "a sale is recorded for a day that has come, at the buyer's prices of that day",
      sales.all_changes(
        before.sales,
        (_, was, now) => sale_rules.starts_truly(actor, before, was, now),
      ),
    )
    proved require kept_starts

    kept_cancellations = tx.keeps_rule(
      "a sale is canceled for good, in their own name, by its grower or a manager",
      sales.all_changes(before.sales, (_, was, now) => sale_rules.may_cancel(actor, was, now)),
    )
    proved require kept_cancellations

    kept_joining = tx.keeps_rule(
      "a log joins a sale as that's recorded, and was graded by its day",
      logs.all_changes(
        before.logs,
        (_, was, now) => sale_rules.joins_in_time(before, after, was, now),
      ),
    )
    proved require kept_joining

    kept_counting = tx.keeps_rule(
      "our grade in a sale is the last one given by its day, and never changes",
      logs.all_changes(before.logs, (_, was, now) => sale_rules.counts_days_grade(after, was, now)),
    )
    proved require kept_counting

    kept_leaving = tx.keeps_rule(
      "a log stays in its sale unless that's canceled",
      logs.all_changes(before.logs, (_, was, now) => sale_rules.stays_in_sale(after, was, now)),
    )
    proved require kept_leaving

    kept_listing = tx.keeps_rule(
      "a sale is given a list of its logs, as they stood, just when it's canceled",
      sales.all_changes(
        before.sales,
        (id, was, now) => was?.canceler_id == now?.canceler_id or canceled_logs.has(id),
      )
        and canceled_logs.all_changes(
          before.canceled_logs,
          (id, was, now) => was is not none or sale_rules.lists_truly(before, after, id, now),
        ),
    )
    proved require kept_listing

    kept_lists = tx.keeps_rule(
      "a canceled sale's list of logs never changes",
      canceled_logs.all_old_rows(before.canceled_logs, _ => false),
    )
    proved require kept_lists

    kept_payments = tx.keeps_rule(
      "only its grower enters or changes a payment",
      payments.all_old_rows(before.payments, payment => payment.owner == actor.id)
        and payments.all_new_values(
          before.payments,
          payment => payment.owner,
          id => id == actor.id,
        ),
    )
    proved require kept_payments

    is_office = actor.role is :grader | :manager
    kept_buyers = tx.keeps_rule(
      "only a grader or a manager changes buyers and prices",
      buyers.all_changes(before.buyers, (_, _, _) => is_office)
        and price_lists.all_changes(before.price_lists, (_, _, _) => is_office),
    )
    proved require kept_buyers

    // A unique index would stop the server from starting on namesakes that are already saved.
    has_own_name = buyers.all_new_values(
      before.buyers,
      buyer => name_key(buyer.name),
      key => buyers.count_by(it => it.name, key) == 1,
    )
    tx.guard_rule("no buyer is given another's name", has_own_name)

    kept_listed = tx.keeps_rule(
      "a buyer is never removed",
      buyers.all_changes(before.buyers, (_, _, now) => now is not none),
    )
    proved require kept_listed

    kept_postings = tx.keeps_rule(
      "a price list is for a known buyer, under today's date and the name of who posted it",
      price_lists.all_changes(before.price_lists, (key, _, now) => {
        posted = now else return true
        buyers.has(key.0) and posted.day == today and posted.poster_id == actor.id
      }),
    )
    proved require kept_postings

    kept_prices = tx.keeps_rule(
      "a price list is never rewritten",
      price_lists.all_old_rows(before.price_lists, _ => false),
    )
    proved require kept_prices

    // By the rules above, a new log takes a new number, and is its maker's.
    kept_queue = tx.keeps_rule(
      "a grower has no more than so many logs waiting for a grade",
      last_log_number == before.last_log_number
        or logs.count_by(it => it.waiting, actor.id) <= most_waiting_logs,
    )
    proved require kept_queue

    kept_few_canceled = tx.keeps_rule(
      "a grower cancels no more than so many of their own sales",
      sales.all_changes(before.sales, (_, was, now) => {
        was?.canceler_id == now?.canceler_id
          or actor.role == :manager
          or sales.count_by(it => it.canceled_by_grower, actor.id) <= most_own_cancellations
      }),
    )
    proved require kept_few_canceled

    // This covers a grower who has been made a newcomer again, and still has logs and sales.
    kept_newcomers = tx.keeps_rule(
      "a newcomer changes no log, sale or payment",
      actor.role != :newcomer
        or (logs.all_changes(before.logs, (_, _, _) => false)
          and sales.all_changes(before.sales, (_, _, _) => false)
          and payments.all_changes(before.payments, (_, _, _) => false)),
    )
    proved require kept_newcomers
  }

  // These are checked on every change, and on all the rows when a new release starts. Each looks
  // only at the rows that changed, and the last line proves that this is enough for all of them.
  fn invariants(before: State, after: State, edit checks: saved_state.Checks) {
    State { logs, buyers, sales, payments, .. } = after
    is_in_sale = logs.all_changes(before.logs, (_, _, now) => {
      log = now else return true
      after.agrees_with_sale(log)
    })

    kept_in_sale = checks.keeps_rule(
      "a sold log is graded, and in a sale by its grower to its buyer",
      is_in_sale,
    )
    proved require kept_in_sale

    is_emptied = sales.all_changes(before.sales, (id, _, now) => {
      (now is some(sale) and sale.canceler_id is none) or logs.count_by(it => it.sale, id) == 0
    })

    kept_emptied = checks.keeps_rule("a canceled sale has no logs left in it", is_emptied)
    proved require kept_emptied

    has_buyer = sales.all_new_values(before.sales, sale => sale.buyer_id, id => buyers.has(id))
    kept_buyers = checks.keeps_rule("a sale is to a known buyer", has_buyer)
    proved require kept_buyers

    is_growers = payments.all_changes(before.payments, (id, _, now) => {
      payment = now else return true
      sales.get(id)?.grower_id == payment.owner
    })

    kept_owners = checks.keeps_rule("a payment belongs to its sale's grower", is_growers)
    proved require kept_owners

    proved require if before.is_valid() and checks.have_passed() { after.is_valid() }
  }
}

fn State.agrees_with_sale(self, log: TeakLog) -> Bool {
  sold = log.sold() else return true
  sale = @sales.get(sold.sale_id) else return false
  sale.grower_id == log.grower_id
    and sale.buyer_id == sold.buyer_id
    and sale.canceler_id is none
    and log.grade() is not none
}

// How the tables agree with one another.
pub spec fn State.is_valid(self) -> Bool {
  logs_agree = every number: Int {
    if @logs.row(number) is some(log) and log.fate is :sold(sold) {
      @sales.row(sold.sale_id) is some(sale)
        and sale.grower_id == log.grower_id
        and sale.buyer_id == sold.buyer_id
        and sale.canceler_id is none
        and not log.gradings.is_empty()
    }
  }

  buyers_are_known = every id: Text {
    if @sales.row(id) is some(sale) { @buyers.row(sale.buyer_id) is not none }
  }

  payments_agree = every id: Text {
    if @payments.row(id) is some(payment) { @sales.row(id)?.grower_id == payment.owner }
  }

  logs_agree and buyers_are_known and payments_agree
}

pub proof fn new_state_is_valid() { claim State {}.is_valid() }
