// Recorded sales, and what the buyer's grading did to each.
import time
import server/backend { User }
import ../share/grades { Grade }
import ../share/timber { Measures }
import ./access
import ./account { name_of }
import ./sight
import ./state { Amount, Sale, State, TeakLog }

// What something comes to on the buyer's price list, by our grades and by theirs.
pub data Worth { by_ours: Int, by_theirs: Int }

// `worth` is none if the buyer's list had no price for this size on the day.
pub data Line { key number: Int, measures: Measures, ours: Grade, theirs: Grade, worth: Worth? }

pub data Summary {
  key id: Text,
  day: time.Date,
  buyer_id: Text,
  buyer: Text,
  grower: Text,
  is_own: Bool,
  log_count: Int,
  downgraded: Int,
  worth: Worth?,
  paid: Amount?,  // This is always none in someone else's sale.
  canceled_by: Text?,
}

pub data Receipt { summary: Summary, lines: List<Line> }

export query list(user: User, db: State) -> List<Summary> {
  claim succeeds == sight.is_member(user)
  claim if succeeds {
    every id: Text {
      sight.sees_sale(user, db.sales.row(id)) == any summary in result { summary.id == id }
    }
  }

  access.sales(db, user).map(((id, sale)) => Receipt(db, user, id, sale).summary)
}

export query one(user: User, db: State, id: Text) -> Receipt {
  claim succeeds == sight.sees_sale(user, db.sales.row(id))
  claim if succeeds { result.summary.id == id }
  claim if succeeds {
    every line in result.lines { db.logs.row(line.number)?.sold()?.sale_id == id }
  }

  Receipt(db, user, id, access.sale(db, user, id, :see))
}

pub fn Receipt.new(db: State, user: User, id: Str, sale: Sale) -> Receipt {
  claim every i, line in result.lines {
    every j in 0..i { result.lines[j].number < line.number }
  }

  claim result.summary.id == id
  claim every line in result.lines { db.logs.row(line.number)?.sold()?.sale_id == id }

  lines = db.logs_in_sale(id).map(((number, log)) => line_for(sale, number, log))
  summary = Summary {
    id,
    day: sale.day,
    buyer_id: sale.buyer_id,
    buyer: db.buyers.get(sale.buyer_id)?.name else panic("a buyer is never removed"),
    grower: name_of(db, sale.grower_id),
    is_own: sale.grower_id == user.id,
    log_count: lines.size,
    downgraded: lines.count(line => grades.shift(line.ours, line.theirs) == :down),
    worth: total_worth(lines),
    paid: access.own_payment(db, user, id),
    canceled_by: sale.canceler_id.map(canceler_id => name_of(db, canceler_id)),
  }

  Receipt { summary, lines }
}

fn line_for(sale: Sale, number: Int, log: TeakLog) -> Line {
  (some(ours), some(theirs)) =
    (log.grade(), log.sold()?.grade) else panic("a sold log has both grades")
  volume = log.measures.volume()
  worth = sale.prices?.rates(log.measures.size()).map(rates => {
    Worth { by_ours: rates.value(ours, volume), by_theirs: rates.value(theirs, volume) }
  })

  Line { number, measures: log.measures, ours, theirs, worth }
}

// A total that left out a log would mislead, so there's one only if every log has a price.
fn total_worth(lines: [Line]) -> Worth? {
  if lines.is_empty() { return none }
  var total = Worth { by_ours: 0, by_theirs: 0 }
  for line in lines {
    worth = try line.worth
    total.by_ours += worth.by_ours
    total.by_theirs += worth.by_theirs
  }

  total
}
