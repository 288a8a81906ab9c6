import ../share/timber { Measures }
import ./helpers/village { medium_log, usual_prices }

fn medium(grade: Grade) -> Piece { Piece { measures: medium_log, grade } }

test "each log is worth the average of the grades that the buyer has given its like" {
  pattern = Pattern { a: Counts { a: 1, b: 1, d: 2 }, c: Counts { b: 1, c: 4 } }

  // An A is worth (400 + 300 + 2 × 100) / 4 thousand, and a C (300 + 4 × 200) / 5.
  expect outlook([medium(:a), medium(:c), medium(:a)], pattern, usual_prices)
    == :estimate(Estimate { listed: 1_000_000, probable: 2 * 225_000 + 220_000 })
}

test "each log is priced by its own size and volume" {
  rates = Rates { a: 9_000_000, b: 7_000_000, c: 5_000_000, d: 3_000_000 }
  large = Piece { measures: Measures { diameter: 30, length: 200 }, grade: :a }
  pattern = Pattern { a: Counts { a: 1, b: 1 } }
  expect outlook([large, medium(:a)], pattern, PriceList { ..usual_prices, large: rates })
    == :estimate(Estimate { listed: 141 * 9_000 + 400_000, probable: 141 * 8_000 + 350_000 })
  expect outlook([large, medium(:a)], pattern, usual_prices) == :sizes_not_taken([:large])
  expect outlook([large], pattern, none) == :no_prices
}

test "a small log has its own price" {
  small = Piece { measures: Measures { diameter: 10, length: 200 }, grade: :a }
  rates = Rates { a: 900_000, b: 700_000, c: 500_000, d: 300_000 }
  expect outlook(
    [small],
    Pattern { a: Counts { c: 1 } },
    PriceList { ..usual_prices, small: rates },
  ) == :estimate(Estimate { listed: 16 * 900, probable: 16 * 500 })
}

test "calling one of our A logs a B isn't buying a B" {
  pattern = Pattern { a: Counts { b: 50 } }
  expect outlook([medium(:d), medium(:a), medium(:b), medium(:b)], pattern, usual_prices)
    == :never_bought([:b, :d])
}

// The model replays the buyer's past verdicts one at a time.
test "the estimate matches a plain model" (past: List<(Grade, Grade)>, ours: List<Grade>) {
  var pattern = Pattern {}, expected: Int? = 0
  for (was, became) in past { note_verdict(edit pattern, was, became) }
  for grade in ours {
    fetched = past.filter(it => it.0 == grade).map(it => (4 - Int(it.1)) * 100_000)
    expected = if fetched.is_empty() {
      none
    } else {
      expected.map(sum => sum + fetched.sum() / fetched.size)
    }
  }

  match outlook(ours.map(medium), pattern, usual_prices) {
    :estimate(estimate) => {
      expect expected == estimate.probable
      expect estimate.listed == ours.sum(grade => (4 - Int(grade)) * 100_000)
    }
    else => { expect expected is none }
  }
}

fn note_verdict(edit pattern: Pattern, ours: Grade, theirs: Grade) {
  edit counts = match ours {
    :a => pattern.a
    :b => pattern.b
    :c => pattern.c
    :d => pattern.d
  }

  match theirs {
    :a => counts.a += 1
    :b => counts.b += 1
    :c => counts.c += 1
    :d => counts.d += 1
  }
}
