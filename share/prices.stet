// What a buyer says that they pay, and what they do pay. All money is in whole rupiah.
import ./grades { Grade }
import ./timber { Liters, SizeClass }

// This is for a cubic meter. The lower limit catches a price that was typed in thousands.
pub type Price = Int
  where 50_000 <= it <= 500_000_000, "Enter a price from 50,000 to 500,000,000 rupiah."

// What a buyer paid for a sale.
pub type Amount = Int where 0 <= it <= 1_000_000_000_000, "Enter an amount in whole rupiah."

// The prices for logs of one size.
pub data Rates { a: Price, b: Price, c: Price, d: Price }
  where a >= b >= c >= d, "A lower grade can't have a higher price."

pub fn Rates.price(self, grade: Grade) -> Price {
  match grade {
    :a => @a
    :b => @b
    :c => @c
    :d => @d
  }
}

pub proof fn lower_grades_cost_no_more(rates: Rates, better: Grade, worse: Grade) {
  claim Int(better) > Int(worse) or rates.price(better) >= rates.price(worse)
}

// What a log of this grade and volume comes to, leaving off any part of a rupiah.
pub fn Rates.value(self, grade: Grade, volume: Liters) -> Int { @price(grade) * volume / 1_000 }

// A size has no rates if the buyer doesn't take it.
pub data PriceList { small: Rates?, medium: Rates?, large: Rates? }
  where small is not none or medium is not none or large is not none,
    "Give prices for at least one size."

pub fn PriceList.rates(self, size: SizeClass) -> Rates? {
  match size {
    :small => @small
    :medium => @medium
    :large => @large
  }
}

test "a price is from Rp 50,000 to Rp 500,000,000" {
  prices = [49_999, 50_000, 500_000_000, 500_000_001]
  expect prices.filter(it => Price.of(it) is not none) == [50_000, 500_000_000]
}
