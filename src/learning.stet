// Learns a buyer's pattern from the sold logs themselves. There's no tally to keep up, so a sale
// that's corrected or canceled shows at once.
import ../share/grades { Grade }
import ../share/pattern { Counts, Pattern }
import ./state { State, TeakLog }

pub spec fn has_ever_bought(db: State, buyer_id: Str, ours: Grade) -> Bool {
  any number: Int {
    db.logs.row(number) is some(log) and log.grade() == ours and log.sold()?.buyer_id == buyer_id
  }
}

pub fn pattern_of(db: State, buyer_id: Str) -> Pattern {
  claim every ours: Grade {
    result.has_bought(ours) == has_ever_bought(db, buyer_id, ours)
  }

  Pattern {
    a: counts_of(db, buyer_id, :a),
    b: counts_of(db, buyer_id, :b),
    c: counts_of(db, buyer_id, :c),
    d: counts_of(db, buyer_id, :d),
  }
}

fn counts_of(db: State, buyer_id: Str, ours: Grade) -> Counts {
  claim (result.total() > 0) == has_ever_bought(db, buyer_id, ours)

  Counts {
    a: count_moved(db, buyer_id, ours, :a),
    b: count_moved(db, buyer_id, ours, :b),
    c: count_moved(db, buyer_id, ours, :c),
    d: count_moved(db, buyer_id, ours, :d),
  }
}

spec fn was_moved(log: TeakLog?, buyer_id: Str, ours: Grade, theirs: Grade) -> Bool {
  log?.grade() == ours
    and log?.sold() is some(sold)
    and sold.buyer_id == buyer_id
    and sold.grade == theirs
}

fn count_moved(db: State, buyer_id: Str, ours: Grade, theirs: Grade) -> Size {
  claim (result > 0) == any number: Int { was_moved(db.logs.row(number), buyer_id, ours, theirs) }

  move: (Text, Int, Int) = (buyer_id, Int(ours), Int(theirs))
  spec moved = db.logs.rows_with(it => it.move, move)
  prove if moved.size() > 0 {
    was_moved(db.logs.row(moved.keys()[0]), buyer_id, ours, theirs)
  }

  db.logs.count_by(it => it.move, move)
}
