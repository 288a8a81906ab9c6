// How a saved log may change. `State.rules` applies each of these to every log that a change
// touches. `was` is none for a log that's being added, and `now` for one that's being removed.
import ./roles { Role }
import ./state { TeakLog }

// Who is making the change, and when.
pub data Actor { id: Text, role: Role, at: Moment }

fn Actor.is_grader_of(self, log: TeakLog) -> Bool { @role == :grader and @id != log.grower_id }

pub fn keeps_grower(actor: Actor, was: TeakLog?, now: TeakLog?) -> Bool {
  log = now else return true
  match was {
    some(earlier) => log.grower_id == earlier.grower_id
    none => log.grower_id == actor.id and actor.role != :newcomer
  }
}

pub fn may_grade(actor: Actor, was: TeakLog?, now: TeakLog?) -> Bool {
  log = now else return true
  earlier = was else return log.gradings.is_empty()
  log.gradings == earlier.gradings or actor.is_grader_of(earlier)
}

pub fn keeps_history(actor: Actor, was: TeakLog?, now: TeakLog?) -> Bool {
  log = now else return true
  earlier = was else return true
  kept = earlier.gradings.size
  log.gradings == earlier.gradings
    or (log.gradings.size == kept + 1
      and log.gradings[..kept] == earlier.gradings
      and log.gradings[kept].grader_id == actor.id
      and log.gradings[kept].at == actor.at)
}

// A grower who could remove a graded log could enter it again, and so be rid of its grade.
pub fn may_correct(actor: Actor, was: TeakLog?, now: TeakLog?) -> Bool {
  earlier = was else return true
  now?.measures == earlier.measures
    or actor.is_grader_of(earlier)
    or (actor.id == earlier.grower_id and earlier.gradings.is_empty())
}

pub fn keeps_lock(was: TeakLog?, now: TeakLog?) -> Bool {
  earlier = was else return true
  if earlier.fate is :unsold { return true }
  log = now else return false
  log.fate is not :unsold and log.gradings == earlier.gradings and log.measures == earlier.measures
}

// This covers a change to the buyer's grade too.
pub fn may_sell(actor: Actor, was: TeakLog?, now: TeakLog?) -> Bool {
  log = now else return true
  :sold(sold) = log.fate else return true
  earlier = was else return false
  if earlier.fate == log.fate { return true }
  if earlier.fate is :sold(before) and before.sale_id != sold.sale_id { return false }
  actor.id == log.grower_id and not log.gradings.is_empty()
}

pub fn may_cancel(actor: Actor, was: TeakLog?, now: TeakLog?) -> Bool {
  log = now else return true
  if log.fate is not :sale_canceled or was?.fate == log.fate { return true }
  was?.sold() is not none and (actor.id == log.grower_id or actor.role == :manager)
}
