// The rules about logs: their numbers, growers, grades and measures. For how a log joins and leaves
// a sale, see sale_rules.stet.
import server/saved_state { Tx }
import ./state { Actor, State, TeakLog }

// The grader's list is sent whole, so one grower mustn't be able to lengthen it without end.
pub const most_waiting_logs = 2_000

pub fn check(actor: Actor, before: State, after: State, edit tx: Tx) {
  State { logs, last_log_number, .. } = after

  // A number is written on a real log, so it stays taken even once that log is removed.
  kept_numbers = tx.keeps_rule(
    "no log's number is used twice",
    last_log_number >= before.last_log_number
      and logs.all_changes(before.logs, (number, was, _) => {
        was is not none or before.last_log_number < number <= last_log_number
      }),
  )
  proved require kept_numbers

  kept_growers = tx.keeps_rule(
    "a log belongs to the member who entered it",
    logs.all_changes(before.logs, (_, was, now) => keeps_grower(actor, was, now)),
  )
  proved require kept_growers

  kept_graders = tx.keeps_rule(
    "only a grader grades, and never their own log",
    logs.all_changes(before.logs, (_, was, now) => may_grade(actor, was, now)),
  )
  proved require kept_graders

  kept_history = tx.keeps_rule(
    "a log keeps every grade, with who gave it and when",
    logs.all_changes(before.logs, (_, was, now) => keeps_history(actor, was, now)),
  )
  proved require kept_history

  kept_corrections = tx.keeps_rule(
    "a log is corrected by a grader, or by its grower until it's graded",
    logs.all_changes(before.logs, (_, was, now) => may_correct(actor, was, now)),
  )
  proved require kept_corrections

  kept_locks = tx.keeps_rule(
    "nobody regrades, remeasures or removes a log once a sale is recorded",
    logs.all_changes(before.logs, (_, was, now) => keeps_lock(was, now)),
  )
  proved require kept_locks

  kept_queue = tx.keeps_rule(
    "a grower has no more than so many logs waiting for a grade",
    keeps_queue_short(actor, before, after),
  )
  proved require kept_queue
}

// By the other rules, a new log takes a new number, and is its maker's.
fn keeps_queue_short(actor: Actor, before: State, after: State) -> Bool {
  after.last_log_number == before.last_log_number
    or after.logs.count_by(it => it.waiting, actor.id) <= most_waiting_logs
}

// ## How one log may change
// `was` is none for a log that's being added, and `now` for one that's being removed.

fn is_grader_of(actor: Actor, log: TeakLog) -> Bool {
  actor.role == :grader and actor.id != log.grower_id
}

fn keeps_grower(actor: Actor, was: TeakLog?, now: TeakLog?) -> Bool {
  log = now else return true
  match was {
    some(earlier) => log.grower_id == earlier.grower_id
    none => log.grower_id == actor.id and actor.role != :newcomer
  }
}

fn may_grade(actor: Actor, was: TeakLog?, now: TeakLog?) -> Bool {
  log = now else return true
  earlier = was else return log.gradings.is_empty()
  log.gradings == earlier.gradings or is_grader_of(actor, earlier)
}

fn keeps_history(actor: Actor, was: TeakLog?, now: TeakLog?) -> Bool {
  log = now else return true
  earlier = was else return true
  kept = earlier.gradings.size
  log.gradings == earlier.gradings
    or (log.gradings.size == kept + 1
      and log.gradings[..kept] == earlier.gradings
      and log.gradings[kept].grader_id == actor.id
      and log.gradings[kept].at == actor.at)
}

// A grower who could remove a graded log could enter it again, and so be rid of its grade.
fn may_correct(actor: Actor, was: TeakLog?, now: TeakLog?) -> Bool {
  earlier = was else return true
  now?.measures == earlier.measures
    or is_grader_of(actor, earlier)
    or (actor.id == earlier.grower_id and earlier.gradings.is_empty())
}

fn keeps_lock(was: TeakLog?, now: TeakLog?) -> Bool {
  earlier = was else return true
  if earlier.fate is :unsold { return true }
  log = now else return false
  log.fate is not :unsold and log.gradings == earlier.gradings and log.measures == earlier.measures
}
