// What the server saves. Rows are held in memory, and each change is synced to a log on disk before
// the reply is sent. The rules that they follow have a file for each subject, and `State.rules`, at
// the end, runs them all.
import time
import unicode
import server/members
import server/private_rows { Private }
import server/saved_state
import server/store
import ../share/grades { Grade }
import ../share/haulage { Haulage }
import ../share/java_time { date_in_java }
import ../share/prices { Amount, PriceList }
import ../share/timber { Measures }
import ./buyer_rules
import ./log_rules
import ./payment_rules
import ./people_rules
import ./roles { Role }
import ./sale_rules

// A form shows the message that follows each `where`.
pub type Name = Text
  where not it.is_blank() and it.char_count() <= 100, "Enter a name of up to 100 characters."

pub type Note = Text where it.char_count() <= 200, "Keep this to 200 characters."

pub data OpenInvitation { sender_id: Text }  // Whoever sent it last.

pub data Grading { grade: Grade, note: Note, grader_id: Text, at: Moment }

pub data Sold {
  sale_id: Text,
  buyer_id: Text,
  grade: Grade,  // The one that the buyer gave.

  // Our grade on the sale's day. Sales that were saved without it go by the log's latest.
  ours: Grade? = none,
}

// A log whose sale was canceled can be sold again, but stays locked.
pub type Fate = unsold | sold(Sold) | sale_canceled

pub data TeakLog {
  grower_id: Text,
  measures: Measures,
  gradings: List<Grading> = [],  // The last of these stands.
  fate: Fate = :unsold,
}

pub fn TeakLog.is_locked(self) -> Bool { @fate is not :unsold }

pub fn TeakLog.sold(self) -> Sold? {
  if @fate is :sold(sold) { sold } else { none }
}

// The cooperative's grade, or none while the log waits for one.
pub fn TeakLog.grade(self) -> Grade? { @gradings.last()?.grade }

// The last grade that was given by the end of that day.
pub fn TeakLog.grade_on(self, day: time.Date) -> Grade? {
  @gradings.last_where(it => date_in_java(it.at) <= day)?.grade
}

// The cooperative's grade as the log's sale counts it, or none if it isn't sold.
pub fn TeakLog.grade_in_sale(self) -> Grade? {
  sold = try @sold()
  if sold.ours is none { @grade() } else { sold.ours }
}

pub data LogIndexes {
  grower: store.Index<Text>,
  waiting: store.Index<Text>,  // By grower, until it's graded.
  in_yard: store.Index<Int>,
  sale: store.Index<Text>,
  move: store.Index<(Text, Int, Int)>,  // The buyer's id, our grade and their grade.
}

pub LogIndexes is store.Indexes<Int, TeakLog> {
  fn add_keys(edit self, number: Int, log: TeakLog) {
    @grower.add(log.grower_id)
    if log.gradings.is_empty() { @waiting.add(log.grower_id) }
    sold = log.sold() else return @in_yard.add(number)
    @sale.add(sold.sale_id)
    if log.grade_in_sale() is some(ours) { @move.add((sold.buyer_id, Int(ours), Int(sold.grade))) }
  }
}

pub data Buyer {
  name: Name,
  place: Note,
  phone: Note,
  is_buying: Bool = true,
  haulage: Haulage? = none,  // This is none until it's entered.
}

// Names that differ only in capitals or spacing have the same key.
pub fn name_key(name: Str) -> Text {
  pieces = unicode.split_where(name, unicode.is_default_ignorable).flat_map(unicode.words)
  unicode.name_key(pieces.join(""))
}

pub data BuyerIndexes { name: store.Index<Text> }

pub BuyerIndexes is store.Indexes<Text, Buyer> {
  fn add_keys(edit self, _id: Text, buyer: Buyer) { @name.add(name_key(buyer.name)) }
}

pub data PostedPrices { prices: PriceList, day: time.Date, poster_id: Text }

pub data Sale {
  grower_id: Text,
  buyer_id: Text,
  day: time.Date,
  prices: PriceList?,  // The buyer's list on that day, if they had one.
  canceler_id: Text? = none,
}

pub data SaleIndexes { grower: store.Index<Text>, canceled_by_grower: store.Index<Text> }

pub SaleIndexes is store.Indexes<Text, Sale> {
  fn add_keys(edit self, _id: Text, sale: Sale) {
    @grower.add(sale.grower_id)
    if sale.canceler_id == sale.grower_id { @canceled_by_grower.add(sale.grower_id) }
  }
}

// A log as it stood in a sale when that was canceled.
pub data CanceledLog { number: Int, measures: Measures, ours: Grade, theirs: Grade }

pub data Payment { amount: Amount }

pub type State {
  // By user id. Show these to others, and not email addresses.
  pub names: store.Table<Text, Name> = store.Table(),

  // By the invited member's id, until they accept. One sent before these were kept has no row.
  pub invitations: store.Table<Text, OpenInvitation> = store.Table(),

  // By the number that's written on the log's end. No number is given out twice.
  pub logs: store.Table<Int, TeakLog, store.InMemory, LogIndexes> = store.Table(),
  pub last_log_number: Int = 0,

  pub buyers: store.Table<Text, Buyer, store.InMemory, BuyerIndexes> = store.Table(),

  // By the buyer's id and then the list's, which puts them in the order that they were posted.
  pub price_lists: store.Table<(Text, Text), PostedPrices> = store.Table(),

  pub sales: store.Table<Text, Sale, store.InMemory, SaleIndexes> = store.Table(),
  pub payments: store.Table<Text, Private<Payment>> = store.Table(),  // By the sale's id.

  // By the sale's id. A sale that was canceled before these were kept has none.
  pub canceled_logs: store.Table<Text, List<CanceledLog>> = store.Table(),
}

pub State is store.Tables

pub const database = saved_state.Database<State>.new()

// Users sign in with an email address that they've shown is theirs. Their session is in a cookie.
pub const store_options: saved_state.Options = saved_state.Options {
  members: members.Options {
    token_transport: :cookie,
    names: :confirmed_emails,
    top_role: Role.manager.rank(),  // This lets one manager remove another who has left.
  },
}

pub State is saved_state.Stored {
  keeps_members = true
  keeps_jobs = true
  staff_role = Role.manager.rank()  // The lowest rank for an export that takes `Staff`.

  // This runs after every change, and if a rule is broken, nothing is saved. Each `proved require`
  // in these checks also has `stet prove` show that no mutation can break that rule.
  fn rules(before: State, after: State, edit tx: saved_state.Tx) {
    // A new table won't compile until it's listed here, as a reminder to give it rules.
    State {
      names: _,
      invitations: _,
      logs: _,
      last_log_number: _,
      buyers: _,
      price_lists: _,
      sales: _,
      payments: _,
      canceled_logs: _,
    } = after

    actor = Actor { id: tx.user_id, role: roles.with_rank(tx.role), at: tx.now }
    log_rules.check(actor, before, after, edit tx)
    sale_rules.check_recording(actor, before, after, edit tx)
    sale_rules.check_canceling(actor, before, after, edit tx)
    payment_rules.check(actor, before, after, edit tx)
    buyer_rules.check(actor, before, after, edit tx)
    people_rules.check(actor, before, after, edit tx)

    // One such line has to be here. A function with none of its own would have to prove its
    // helpers' lines itself, and couldn't pass them on to the mutations.
    kept_newcomers = tx.keeps_rule(
      "a newcomer changes no log, sale or payment",
      people_rules.keeps_newcomers_out(actor, before, after),
    )
    proved require kept_newcomers
  }

  // These are checked on every change, and on all the rows when a new release starts. Each looks
  // only at the rows that changed, and the last line proves that this is enough for all of them.
  fn invariants(before: State, after: State, edit checks: saved_state.Checks) {
    sale_rules.check_invariants(before, after, edit checks)
    payment_rules.check_invariants(before, after, edit checks)
    proved require if before.is_valid() and checks.have_passed() { after.is_valid() }
  }
}

// Who is making the change, and when.
pub data Actor { id: Text, role: Role, at: Moment }

// How the tables agree with one another.
pub spec fn State.is_valid(self) -> Bool {
  sale_rules.is_valid(self) and payment_rules.is_valid(self)
}

pub proof fn new_state_is_valid() { claim State {}.is_valid() }
