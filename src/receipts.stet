// Recorded sales, and what the buyer's grading did to each.
import time
import server/backend { User }
import ../share/grades
import ../share/loads { Piece }
import ../share/prices { Amount }
import ../share/receipt_lines { Line, Worth }
import ./access
import ./account { name_of }
import ./estimate { promised_for }
import ./sight
import ./sold_logs { logs_in_sale }
import ./state { CanceledLog, Sale, State, TeakLog }

pub data Summary {
  key id: Text,
  day: time.Date,
  buyer_id: Text,
  buyer: Text,
  grower: Text,
  is_own: Bool,
  log_count: Int,
  downgraded: Int,
  worth: Worth?,
  paid: Amount?,  // This is always none in someone else's sale.
  canceled_by: Text?,
}

pub data Receipt { summary: Summary, lines: List<Line> }

export query list(user: User, db: State) -> List<Summary> {
  claim succeeds == sight.is_member(user)
  claim if succeeds {
    every id: Text {
      sight.sees_sale(user, db.sales.row(id)) == any summary in result { summary.id == id }
    }
  }

  claim if succeeds {
    every summary in result {
      db.sales.row(summary.id) is some(sale)
        and summary == Receipt(db, user, summary.id, sale).summary
    }
  }

  access.sales(db, user).map(((id, sale)) => Receipt(db, user, id, sale).summary)
}

export query one(user: User, db: State, id: Text) -> Receipt {
  claim succeeds == sight.sees_sale(user, db.sales.row(id))
  claim if succeeds { result.summary.id == id }
  claim if succeeds { result.summary.paid == access.own_payment(db, user, id) }
  claim if succeeds and db.sales.row(id) is some(sale) { is_true_receipt(result, db, sale) }

  Receipt(db, user, id, access.sale(db, user, id, :see))
}

// What was in a sale when it was canceled. These lines count toward nothing, so they aren't in its
// receipt.
export query canceled_lines(user: User, db: State, id: Text) -> List<Line> {
  claim succeeds == sight.sees_sale(user, db.sales.row(id))
  claim if succeeds {
    if db.canceled_logs.row(id) is some(kept) {
      are_lines_of(result, kept)
    } else {
      result.is_empty()
    }
  }

  access.canceled_logs(db, user, id).map(it => {
    Line { number: it.number, measures: it.measures, ours: it.ours, theirs: it.theirs, worth: none }
  })
}

pub fn Receipt.new(db: State, user: User, id: Str, sale: Sale) -> Receipt {
  claim every i, line in result.lines {
    every j in 0..i { result.lines[j].number < line.number }
  }

  claim result.summary.id == id
  claim is_true_receipt(result, db, sale)

  lines = logs_in_sale(db, id).map(((number, log)) => line_for(sale, number, log))
  summary = Summary {
    id,
    day: sale.day,
    buyer_id: sale.buyer_id,
    buyer: db.buyers.get(sale.buyer_id)?.name else panic("a buyer is never removed"),
    grower: name_of(db, sale.grower_id),
    is_own: sale.grower_id == user.id,
    log_count: lines.size,
    downgraded: lines.count(line => grades.shift(line.ours, line.theirs) == :down),
    worth: total_worth(lines),
    paid: access.own_payment(db, user, id),
    canceled_by: sale.canceler_id.map(canceler_id => name_of(db, canceler_id)),
  }

  Receipt { summary, lines }
}

fn line_for(sale: Sale, number: Int, log: TeakLog) -> Line {
  (some(ours), some(theirs)) =
    (log.grade_in_sale(), log.sold()?.grade) else panic("a sold log has both grades")
  volume = log.measures.volume()
  worth = sale.prices?.rates(log.measures.size()).map(rates => {
    Worth { by_ours: rates.value(ours, volume), by_theirs: rates.value(theirs, volume) }
  })

  Line { number, measures: log.measures, ours, theirs, worth }
}

// A total that left out a log would mislead, so there's one only if every log has a price.
fn total_worth(lines: [Line]) -> Worth? {
  claim is_total(result, lines)

  if lines.is_empty() { return none }
  var total = Worth { by_ours: 0, by_theirs: 0 }
  for done, line in lines {
    invariant every earlier in lines[..done] { earlier.worth is not none }
    invariant total.by_ours == lines[..done].sum(it => it.worth?.by_ours else 0)
    invariant total.by_theirs == lines[..done].sum(it => it.worth?.by_theirs else 0)

    worth = try line.worth
    total.by_ours += worth.by_ours
    total.by_theirs += worth.by_theirs
  }

  total
}

// ## What the claims compare with

spec fn is_true_receipt(receipt: Receipt, db: State, sale: Sale) -> Bool {
  Receipt { summary, lines } = receipt
  has_its_logs = every number: Int {
    (db.logs.row(number)?.sold()?.sale_id == summary.id)
      == any line in lines { line.number == number }
  }

  has_its_logs
    and (every line in lines {
      db.logs.row(line.number) is some(log) and is_true_line(line, log, sale)
    })
    and summary.buyer_id == sale.buyer_id
    and summary.buyer == db.buyers.row(sale.buyer_id)?.name
    and summary.day == sale.day
    and (summary.canceled_by is none) == (sale.canceler_id is none)
    and summary.log_count == lines.size
    and summary.downgraded == lines.count(line => Int(line.theirs) > Int(line.ours))
    and is_total(summary.worth, lines)
}

spec fn is_true_line(line: Line, log: TeakLog, sale: Sale) -> Bool {
  ours = Piece { measures: log.measures, grade: line.ours }
  theirs = Piece { measures: log.measures, grade: line.theirs }
  line.measures == log.measures
    and (log.fate is :sold(sold)
      and line.ours == (if sold.ours is none { log.gradings.last()?.grade } else { sold.ours })
      and line.theirs == sold.grade)
    and if sale.prices is some(prices) and estimate.rates_for(ours, prices) is not none {
      line.worth?.by_ours == promised_for(ours, prices)
        and line.worth?.by_theirs == promised_for(theirs, prices)
    } else {
      line.worth is none
    }
}

spec fn are_lines_of(lines: [Line], kept: [CanceledLog]) -> Bool {
  lines.size == kept.size and every i, line in lines {
    Line { number, measures, ours, theirs, worth } = line
    kept[i] == CanceledLog { number, measures, ours, theirs } and worth is none
  }
}

spec fn is_total(total: Worth?, lines: [Line]) -> Bool {
  is_priced = not lines.is_empty() and every line in lines { line.worth is not none }
  worth = total else return not is_priced
  is_priced
    and worth.by_ours == lines.sum(it => it.worth?.by_ours else 0)
    and worth.by_theirs == lines.sum(it => it.worth?.by_theirs else 0)
}
