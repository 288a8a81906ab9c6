// Learns a buyer's pattern from the sold logs themselves. There's no tally to keep up, so a sale
// that's corrected or canceled shows at once.
import ../share/grades { Grade }
import ../share/pattern { Counts, Pattern }
import ./state { State, TeakLog }

pub fn pattern_of(db: State, buyer_id: Str) -> Pattern {
  claim is_pattern_of(result, db, buyer_id)
  claim every ours: Grade {
    result.has_bought(ours) == has_ever_bought(db, buyer_id, ours)
  }

  Pattern {
    a: counts_of(db, buyer_id, :a),
    b: counts_of(db, buyer_id, :b),
    c: counts_of(db, buyer_id, :c),
    d: counts_of(db, buyer_id, :d),
  }
}

fn counts_of(db: State, buyer_id: Str, ours: Grade) -> Counts {
  claim are_counts_of(result, db, buyer_id, ours)
  claim (result.total() > 0) == has_ever_bought(db, buyer_id, ours)

  Counts {
    a: count_moved(db, buyer_id, ours, :a),
    b: count_moved(db, buyer_id, ours, :b),
    c: count_moved(db, buyer_id, ours, :c),
    d: count_moved(db, buyer_id, ours, :d),
  }
}

fn count_moved(db: State, buyer_id: Str, ours: Grade, theirs: Grade) -> Size {
  claim result == times_moved(db, buyer_id, ours, theirs)
  claim (result > 0) == any number: Int { was_moved(db.logs.row(number), buyer_id, ours, theirs) }

  move: (Text, Int, Int) = (buyer_id, Int(ours), Int(theirs))
  spec moved = db.logs.rows_with(it => it.move, move)
  prove if moved.size() > 0 {
    was_moved(db.logs.row(moved.keys()[0]), buyer_id, ours, theirs)
  }

  db.logs.count_by(it => it.move, move)
}

// ## What the claims compare with
// These read a log's own fields, so that a slip in the index or in a helper can't hide in both.

pub spec fn is_pattern_of(pattern: Pattern, db: State, buyer_id: Str) -> Bool {
  every ours: Grade { are_counts_of(pattern.counts(ours), db, buyer_id, ours) }
}

pub spec fn are_counts_of(counts: Counts, db: State, buyer_id: Str, ours: Grade) -> Bool {
  every theirs: Grade {
    counts.called(theirs) == times_moved(db, buyer_id, ours, theirs)
  }
}

// The store counts no further than 2^50, which is far more logs than fit in memory.
spec fn times_moved(db: State, buyer_id: Str, ours: Grade, theirs: Grade) -> Int {
  moved = db.logs.contents().filter((_, log) => was_moved(log, buyer_id, ours, theirs))
  min(moved.size(), 1 << 50)
}

pub spec fn has_ever_bought(db: State, buyer_id: Str, ours: Grade) -> Bool {
  any number: Int { grade_given(db.logs.row(number), buyer_id, ours) is not none }
}

spec fn was_moved(log: TeakLog?, buyer_id: Str, ours: Grade, theirs: Grade) -> Bool {
  grade_given(log, buyer_id, ours) == theirs
}

// What the buyer called this log, if it's one of our grade that they've bought.
spec fn grade_given(row: TeakLog?, buyer_id: Str, ours: Grade) -> Grade? {
  log = row else return none
  :sold(sold) = log.fate else return none
  counted = if sold.ours is none { log.gradings.last()?.grade } else { sold.ours }
  if sold.buyer_id == buyer_id and counted == ours { sold.grade } else { none }
}
