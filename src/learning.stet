// Learns a buyer's pattern from the sold logs themselves. There's no tally to keep up, so a sale
// that's corrected or canceled shows at once.
import ../share/grades { Grade }
import ../share/pattern { Counts, Pattern }
import ./state { State }

pub fn pattern_of(db: State, buyer_id: Str) -> Pattern {
  Pattern {
    a: counts_of(db, buyer_id, :a),
    b: counts_of(db, buyer_id, :b),
    c: counts_of(db, buyer_id, :c),
    d: counts_of(db, buyer_id, :d),
  }
}

fn counts_of(db: State, buyer_id: Str, ours: Grade) -> Counts {
  Counts {
    a: count_moved(db, buyer_id, ours, :a),
    b: count_moved(db, buyer_id, ours, :b),
    c: count_moved(db, buyer_id, ours, :c),
    d: count_moved(db, buyer_id, ours, :d),
  }
}

fn count_moved(db: State, buyer_id: Str, ours: Grade, theirs: Grade) -> Size {
  db.logs.count_by(it => it.move, (buyer_id, Int(ours), Int(theirs)))
}
