// The logs that a grower has cut.
import calls { Edit, Seen }
import time
import server/backend { User }
import ../share/grades { Grade }
import ../share/java_time { date_in_java }
import ../share/timber { Measures }
import ./access
import ./account { name_of }
import ./sight
import ./state { State, TeakLog }

pub type BatchSize = Int where 1 <= it <= 100, "Enter from 1 to 100 logs at a time."

// What a decision about a log rests on. The page sends this back as it saw it.
pub data LogFacts { key number: Int, measures: Measures, grade: Grade? }

pub fn LogFacts.new(number: Int, log: TeakLog) -> LogFacts {
  LogFacts { number, measures: log.measures, grade: log.grade() }
}

pub data ListedLog {
  facts: LogFacts,
  grower_id: Text,
  grower: Text,
  is_own: Bool,
  is_sold: Bool,
  may_grade: Bool,
  may_correct: Bool,
}

pub fn ListedLog.new(db: State, user: User, number: Int, log: TeakLog) -> ListedLog {
  ListedLog {
    facts: LogFacts(number, log),
    grower_id: log.grower_id,
    grower: name_of(db, log.grower_id),
    is_own: log.grower_id == user.id,
    is_sold: log.sold() is not none,
    may_grade: access.log_refusal(user, log, :grade) is none,
    may_correct: access.log_refusal(user, log, :correct) is none,
  }
}

pub spec fn is_true_listing(listed: ListedLog, db: State) -> Bool {
  db.logs.row(listed.facts.number) is some(log)
    and listed.grower_id == log.grower_id
    and listed.facts.measures == log.measures
    and listed.facts.grade == log.gradings.last()?.grade
}

pub data PastGrade { grade: Grade, note: Text, grader: Text, at: Moment }

// `sale_id` is only for those who may see that sale.
pub data LogStory {
  log: ListedLog,
  grades_newest_first: List<PastGrade>,
  is_locked: Bool,
  sale_id: Text?,
}

pub data DatedGrade { grade: Grade, day: time.Date }

// `grade` is the latest, and comes last in `history`.
pub data ReadyLog { key number: Int, measures: Measures, grade: Grade, history: List<DatedGrade> }

export query mine(user: User, db: State) -> List<ListedLog> {
  claim succeeds == sight.is_member(user)
  claim if succeeds {
    every number: Int {
      (db.logs.row(number)?.grower_id == user.id)
        == any listed in result { listed.facts.number == number }
    }
  }

  claim if succeeds {
    every listed in result { is_true_listing(listed, db) }
  }

  access.own_logs(db, user).map(((number, log)) => ListedLog(db, user, number, log))
}

// The user's logs that are graded and not sold.
export query ready(user: User, db: State) -> List<ReadyLog> {
  claim succeeds == sight.is_member(user)
  claim if succeeds {
    every offered in result {
      db.logs.row(offered.number) is some(log)
        and log.grower_id == user.id
        and log.fate is not :sold(_)
        and offered.measures == log.measures
        and offered.grade == log.gradings.last()?.grade
        and offered.history.size == log.gradings.size
    }
  }

  claim if succeeds {
    every number: Int {
      if db.logs.row(number) is some(log)
          and log.grower_id == user.id
          and log.fate is not :sold(_)
          and not log.gradings.is_empty() {
        any offered in result { offered.number == number }
      }
    }
  }

  unsold = access.own_logs(db, user).filter(((_, log)) => log.sold() is none)
  unsold.filter_map(((number, log)) => {
    log.grade()
      .map(grade => ReadyLog { number, measures: log.measures, grade, history: dated_grades(log) })
  })
}

fn dated_grades(log: TeakLog) -> List<DatedGrade> {
  log.gradings.map(it => DatedGrade { grade: it.grade, day: date_in_java(it.at) })
}

export query one(user: User, db: State, number: Int) -> LogStory {
  claim succeeds == sight.sees_log(user, db.logs.row(number))
  claim if succeeds {
    result.log.facts.number == number and is_true_listing(result.log, db)
  }

  claim if succeeds and result.sale_id is not none {
    sight.sees_sales_of(user, result.log.grower_id)
  }

  log = access.log(db, user, number, :see)
  grades_newest_first = log.gradings.reversed().map(it => {
    PastGrade { grade: it.grade, note: it.note, grader: name_of(db, it.grader_id), at: it.at }
  })

  LogStory {
    log: ListedLog(db, user, number, log),
    grades_newest_first,
    is_locked: log.is_locked(),
    sale_id: if access.may_see_sales_of(user, log.grower_id) { log.sold()?.sale_id } else { none },
  }
}

// Adds several logs of one size, and returns the numbers to write on them.
export mutation add(user: User, edit db: State, measures: Measures, count: BatchSize) -> List<Int> {
  claim if succeeds { result.size == count }
  claim if succeeds {
    every number in result {
      db.logs.row(number) == TeakLog { grower_id: user.id, measures }
    }
  }

  access.permit(user, :take_part)
  var numbers = List<Int>()
  for done in 0..count {
    invariant numbers.size == done
    invariant every number in numbers {
      number <= db.last_log_number
        and db.logs.row(number) == TeakLog { grower_id: user.id, measures }
    }

    db.last_log_number += 1
    db.logs.insert(db.last_log_number, TeakLog { grower_id: user.id, measures })
    numbers.push(db.last_log_number)
  }

  access.check_waiting_logs(db, user)
  numbers
}

export mutation remeasure(
  user: User,
  edit db: State,
  number: Int,
  change: Edit<Measures>,
) -> Measures {
  claim if succeeds { db.logs.row(number)?.measures == result }

  var log = access.log(db, user, number, :correct)
  log.measures = change.over(log.measures)
  db.logs.put(number, log)
  log.measures
}

export mutation remove(user: User, edit db: State, seen: Seen<LogFacts>) {
  number = seen.value.number
  seen.check_unchanged(LogFacts(number, access.log(db, user, number, :correct)))
  db.logs.remove(number)
}
