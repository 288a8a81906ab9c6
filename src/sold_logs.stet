// Finds the logs that are in a sale.
import ./state { CanceledLog, State, TeakLog }

pub fn logs_in_sale(db: State, sale_id: Str) -> List<(Int, TeakLog)> {
  db.logs.all_with_key(it => it.sale, sale_id).to_list()
}

// What would be kept of a sale's logs if it were canceled now.
pub fn logs_to_cancel(db: State, sale_id: Str) -> List<CanceledLog> {
  claim every number: Int {
    (db.logs.row(number)?.sold()?.sale_id == sale_id)
      == any kept in result { kept.number == number }
  }

  claim every i, kept in result {
    every j in 0..i { result[j].number < kept.number }
  }

  claim every kept in result {
    db.logs.row(kept.number) is some(log)
      and log.fate is :sold(sold)
      and kept.measures == log.measures
      and kept.ours == (if sold.ours is none { log.gradings.last()?.grade } else { sold.ours })
      and kept.theirs == sold.grade
  }

  logs_in_sale(db, sale_id).map(((number, log)) => {
    (some(ours), some(theirs)) =
      (log.grade_in_sale(), log.sold()?.grade) else panic("a sold log has both grades")
    CanceledLog { number, measures: log.measures, ours, theirs }
  })
}
