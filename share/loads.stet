// A load of logs, and what the server says that each buyer would pay for it.
import time
import ./grades { Grade }
import ./pattern { Counts }
import ./timber { Measures, SizeClass }

// One log in a load, with the cooperative's grade.
pub data Piece { measures: Measures, grade: Grade }

// `listed` is what the price list promises, if the buyer were to agree with every grade of ours.
pub data Estimate { listed: Int, probable: Int }

// An estimate, or the reason that there's none.
pub type Outlook =
  | estimate(Estimate)
  | never_bought(List<Grade>)
  | no_prices
  | sizes_not_taken(List<SizeClass>)

// The logs of one grade in the load, and what the buyer has done with that grade before.
pub data GradeShare { key grade: Grade, log_count: Int, record: Counts, estimate: Estimate }

pub data Offer {
  key buyer_id: Text,
  buyer: Text,
  prices_day: time.Date?,
  outlook: Outlook,
  by_grade: List<GradeShare>,  // This is empty unless there's an estimate.
  haulage: Int?,  // For the whole load. This is none until the buyer's haulage is entered.
}

// An offer that has an estimate.
pub data Bid { offer: Offer, listed: Int, probable: Int }

pub fn Offer.bid(self) -> Bid? {
  :estimate(estimate) = @outlook else return none
  Bid { offer: self, listed: estimate.listed, probable: estimate.probable }
}

pub fn Bid.haulage(self) -> Int { @offer.haulage else 0 }

pub fn Bid.take_home(self) -> Int { @probable - @haulage() }
