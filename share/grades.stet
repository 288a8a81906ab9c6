// The grades that the cooperative and its buyers give to logs, from best to worst.
import fields

pub table Grade | letter: Str | meaning: Str {
  a             | "A"         | "Straight, with no knots or cracks"
  b             | "B"         | "A few sound knots, or a slight bend"
  c             | "C"         | "Many knots, a bend or wide sapwood"
  d             | "D"         | "Cracked, hollow or badly bent"
}

pub Grade is fields.Fields

// Which way a buyer moved a log from the cooperative's grade.
pub type Shift = up | kept | down

pub fn shift(ours: Grade, theirs: Grade) -> Shift {
  if theirs == ours { :kept } else if Int(theirs) > Int(ours) { :down } else { :up }
}

expect shift(:b, :a) == :up and shift(:b, :b) == :kept and shift(:b, :d) == :down

// A point in a log's history, which is 1 at its first grade, 2 at the next, and so on.
pub type HistoryPoint = Int where it >= 1

// Whether a log has kept one grade ever since that point. A history is always oldest first.
pub fn is_unchanged_since(history: [Grade], point: HistoryPoint) -> Bool {
  point <= history.size and history[point..].all(grade => grade == history[point - 1])
}

expect is_unchanged_since([:c, :a, :a], 2) and not is_unchanged_since([:a, :c, :a], 1)
expect not is_unchanged_since([:a], 2)
