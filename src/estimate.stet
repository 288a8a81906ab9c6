// What one buyer would probably pay for a load.
import ../share/grades { Grade, Shift }
import ../share/loads { Estimate, Outlook, Piece }
import ../share/pattern { Counts, Pattern }
import ../share/prices { PriceList, Rates }
import ../share/timber { Liters, SizeClass }

pub fn outlook(load: [Piece], pattern: Pattern, price_list: PriceList?) -> Outlook {
  claim is_outlook_for(result, load, pattern, price_list)

  if load.any(piece => not pattern.has_bought(piece.grade)) {
    return :never_bought(grades_in(load).filter(grade => not pattern.has_bought(grade)))
  }

  prices = price_list else return :no_prices
  if load.any(piece => prices.rates(piece.measures.size()) is none) {
    return :sizes_not_taken(sizes_in(load).filter(size => prices.rates(size) is none))
  }

  var total = Estimate { listed: 0, probable: 0 }
  for done, piece in load {
    invariant total.listed == load[..done].sum(it => promised_for(it, prices))
    invariant total.probable == load[..done].sum(it => expected_for(it, pattern, prices))

    rates = prices.rates(piece.measures.size()) else never
    volume = piece.measures.volume()
    total.listed += rates.value(piece.grade, volume)
    total.probable += probable_value(pattern.counts(piece.grade), rates, volume)
  }

  :estimate(total)
}

fn grades_in(load: [Piece]) -> List<Grade> {
  Grade.all.filter(grade => load.any(piece => piece.grade == grade))
}

fn sizes_in(load: [Piece]) -> List<SizeClass> {
  SizeClass.all.filter(size => load.any(piece => piece.measures.size() == size))
}

// The average of what a log would fetch in each grade, weighted by how often the buyer has given
// that grade to logs like it.
fn probable_value(counts: Counts, rates: Rates, volume: Liters) -> Int {
  require counts.total() > 0
  claim result == average_fetched(counts, rates, volume)

  // Nobody is led to expect more than the best grade that the buyer has ever given such a log, or
  // less than the worst.
  claim any best: Grade {
    counts.called(best) > 0 and result <= rates.value(best, volume)
  }

  claim any worst: Grade {
    counts.called(worst) > 0 and result >= rates.value(worst, volume)
  }

  // So a buyer who has never lowered a grade isn't shown to pay less than their list says, and one
  // who has never raised it isn't shown to pay more.
  claim every ours: Grade {
    has_moved(counts, ours, :down) or result >= rates.value(ours, volume)
  }

  claim every ours: Grade {
    has_moved(counts, ours, :up) or result <= rates.value(ours, volume)
  }

  weighted = i128(counts.a) * rates.value(:a, volume)
    + i128(counts.b) * rates.value(:b, volume)
    + i128(counts.c) * rates.value(:c, volume)
    + i128(counts.d) * rates.value(:d, volume)
  Int(weighted / counts.total())
}

// ## What the claims compare with

pub spec fn is_outlook_for(
  found: Outlook,
  load: [Piece],
  pattern: Pattern,
  price_list: PriceList?,
) -> Bool {
  is_known = every piece in load { pattern.has_bought(piece.grade) }
  match (found, price_list) {
    (:never_bought(unknown), _) => not is_known and every grade: Grade {
      unknown.has(grade)
        == (not pattern.has_bought(grade) and any piece in load { piece.grade == grade })
    }
    (:no_prices, none) => is_known
    (:sizes_not_taken(sizes), some(prices)) => is_known
      and not is_priced(load, prices)
      and every size: SizeClass {
        sizes.has(size) == any piece in load {
          piece.measures.size() == size and rates_for(piece, prices) is none
        }
      }
    (:estimate(estimate), some(prices)) => is_known
      and is_priced(load, prices)
      and estimate.listed == load.sum(piece => promised_for(piece, prices))
      and estimate.probable == load.sum(piece => expected_for(piece, pattern, prices))
    else => false
  }
}

pub spec fn can_estimate(load: [Piece], pattern: Pattern, prices: PriceList) -> Bool {
  every piece in load {
    pattern.has_bought(piece.grade) and rates_for(piece, prices) is not none
  }
}

spec fn is_priced(load: [Piece], prices: PriceList) -> Bool {
  every piece in load { rates_for(piece, prices) is not none }
}

pub spec fn rates_for(piece: Piece, prices: PriceList) -> Rates? {
  diameter = piece.measures.diameter
  if diameter < 20 { prices.small } else if diameter < 30 { prices.medium } else { prices.large }
}

pub spec fn promised_for(piece: Piece, prices: PriceList) -> Int {
  rates = rates_for(piece, prices) else return 0
  price = match piece.grade {
    :a => rates.a
    :b => rates.b
    :c => rates.c
    :d => rates.d
  }

  price * piece.measures.volume() / 1_000
}

pub spec fn expected_for(piece: Piece, pattern: Pattern, prices: PriceList) -> Int {
  rates = rates_for(piece, prices) else return 0
  average_fetched(pattern.counts(piece.grade), rates, piece.measures.volume())
}

spec fn average_fetched(counts: Counts, rates: Rates, volume: Liters) -> Int {
  bought = counts.a + counts.b + counts.c + counts.d
  fetched = counts.a * (rates.a * volume / 1_000)
    + counts.b * (rates.b * volume / 1_000)
    + counts.c * (rates.c * volume / 1_000)
    + counts.d * (rates.d * volume / 1_000)
  if bought == 0 { 0 } else { fetched / bought }
}

spec fn has_moved(counts: Counts, ours: Grade, shift: Shift) -> Bool {
  any theirs: Grade {
    counts.called(theirs) > 0 and grades.shift(ours, theirs) == shift
  }
}
