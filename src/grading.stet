// The grader's work.
import calls { Seen }
import server/backend { Tx, User }
import ../share/grades { Grade }
import ./access
import ./logs { ListedLog, LogFacts }
import ./sight
import ./state { Grading, Note, State }

export query yard(user: User, db: State) -> List<ListedLog> {
  claim succeeds == sight.sees_all_logs(user)
  claim if succeeds {
    every listed in result { logs.is_true_listing(listed, db) }
  }

  // A log that was left out would never be graded.
  claim if succeeds {
    every number: Int {
      (db.logs.row(number) is some(log) and log.fate is not :sold(_))
        == any listed in result { listed.facts.number == number }
    }
  }

  access.yard(db, user).map(((number, log)) => ListedLog(db, user, number, log))
}

// The grade is refused if the log has been remeasured or graded since the grader saw it.
export mutation give(
  user: User,
  edit db: State,
  edit tx: Tx,
  seen: Seen<LogFacts>,
  grade: Grade,
  note: Note,
) {
  claim if succeeds { db.logs.row(seen.value.number)?.grade() == grade }
  claim every other: Int {
    other == seen.value.number or db.logs.row(other) == (old db).logs.row(other)
  }

  number = seen.value.number
  var log = access.log(db, user, number, :grade)
  seen.check_unchanged(LogFacts(number, log))
  if log.grade() == grade and note.is_blank() { return }  // There's nothing new to record.
  log.gradings.push(Grading { grade, note, grader_id: user.id, at: tx.now })
  db.logs.put(number, log)
}
