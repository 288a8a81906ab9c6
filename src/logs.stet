// The logs that a grower has cut.
import server/backend { User }
import ../share/timber { Measures }
import ./access
import ./state { State, TeakLog }

pub type BatchSize = Int where 1 <= it <= 100, "Enter from 1 to 100 logs at a time."

pub data ListedLog { key number: Int, measures: Measures }

export query mine(user: User, db: State) -> List<ListedLog> {
  access.own_logs(db, user).map(((number, log)) => ListedLog { number, measures: log.measures })
}

// Adds several logs of one size, and returns the numbers to write on them.
export mutation add(user: User, edit db: State, measures: Measures, count: BatchSize) -> List<Int> {
  access.permit(user, :take_part)
  var numbers = List<Int>()
  for _ in 0..count {
    db.last_log_number += 1
    db.logs.insert(db.last_log_number, TeakLog { grower_id: user.id, measures })
    numbers.push(db.last_log_number)
  }

  numbers
}
