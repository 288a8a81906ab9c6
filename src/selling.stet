// Recording a sale, with the grade that the buyer gave each log.
import calls
import time
import server/backend { Tx, User }
import server/private_rows { Private }
import ../share/grades { Grade, HistoryPoint }
import ../share/java_time { date_in_java }
import ../share/prices { Amount }
import ../share/timber { Measures }
import ./access
import ./price_lists { prices_on }
import ./state { Payment, Sale, Sold, State, TeakLog }

// A log as the grower saw it when they chose the buyer's grade for it.
pub data Sighting {
  measures: Measures,
  latest: Grade,
  point: HistoryPoint,  // The latest grade alone wouldn't show a regrading that was undone.
}

pub data LogToSell {
  key number: Int,
  seen: Sighting,
  ours: Grade,  // The cooperative's grade on the sale's day.
  theirs: Grade,
}

pub data Terms { buyer_id: Text, day: time.Date, paid: Amount? }

export mutation record(
  user: User,
  edit db: State,
  edit tx: Tx,
  logs: List<LogToSell>,
  terms: Terms,
) -> Text {
  // What's saved is what the grower said, about the logs as they saw them.
  claim if succeeds {
    db.sales.row(result) is some(sale) and sale.buyer_id == terms.buyer_id and sale.day == terms.day
  }

  claim if succeeds {
    every sent in logs {
      db.logs.row(sent.number) is some(log)
        and log.measures == sent.seen.measures
        and log.grade() == sent.seen.latest
        and log.fate == :sold(Sold {
          sale_id: result,
          buyer_id: terms.buyer_id,
          grade: sent.theirs,
          ours: sent.ours,
        })
    }
  }

  // No log has had another grade, even for a moment, since the last one that the grower saw.
  claim if succeeds {
    every sent in logs {
      db.logs.row(sent.number) is some(log) and has_kept_grade(log, sent.seen.point)
    }
  }

  claim if succeeds and terms.paid is not none {
    access.own_payment(db, user, result) == terms.paid
  }

  claim every number: Int {
    db.logs.row(number) == (old db).logs.row(number) or any sent in logs { sent.number == number }
  }

  Terms { buyer_id, day, paid } = terms
  _ = access.buyer(db, user, buyer_id, :take_part)
  if logs.is_empty() {
    fail calls.invalid("Choose the buyer's grade for each log that you sold.")
  }

  if day > date_in_java(tx.now) {
    fail calls.invalid("That day hasn't come yet.", field: "day")
  }

  sale_id = tx.new_id()
  db.sales.insert(sale_id, Sale {
    grower_id: user.id,
    buyer_id,
    day,
    prices: prices_on(db, buyer_id, day),
  })

  for sent in logs {
    // A log that has been edited is sold, so it can't be edited again.
    invariant every number: Int {
      identical(db.logs.row(number), (old db).logs.row(number))
        or db.logs.row(number)?.fate is some(:sold(_))
    }

    var log = access.log(db, user, sent.number, :sell)
    check_as_seen(log, sent, day)
    log.fate = :sold(Sold { sale_id, buyer_id, grade: sent.theirs, ours: sent.ours })
    db.logs.put(sent.number, log)
  }

  if paid is some(amount) {
    db.payments.insert(sale_id, Private(user.id, Payment { amount }))
  }

  sale_id
}

// A sale locks a log's grade and size for good, so those have to be the ones that the grower saw.
fn check_as_seen(log: TeakLog, sent: LogToSell, day: time.Date) {
  claim if succeeds { has_kept_grade(log, sent.seen.point) }

  on_day = log.grade_on(day)
  is_latest_seen = log.grade() == sent.seen.latest
    and grades.is_unchanged_since(log.gradings.map(it => it.grade), sent.seen.point)
  if not is_latest_seen or (on_day is some(counted) and counted != sent.ours) {
    fail calls.invalid("Log {sent.number} has just been regraded. Check it, and save again.")
  }

  if log.measures != sent.seen.measures {
    fail calls.invalid("Log {sent.number} has just been remeasured. Check it, and save again.")
  }

  if on_day is none {
    fail calls.invalid("Log {sent.number} hadn't been graded by that day.", field: "day")
  }
}

spec fn has_kept_grade(log: TeakLog, point: Int) -> Bool {
  1 <= point <= log.gradings.size
    and every i in point - 1..log.gradings.size { log.gradings[i].grade == log.grade() }
}
