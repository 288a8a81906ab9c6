// How to split a load between buyers, so as to take home the most.
import ./loads { Bid, Piece }

// A log whose grade is guessed has no number.
pub data LoadLog { number: Int?, piece: Piece }

pub type BuyerLimit = Int where 1 <= it <= 3

// `left_out` has buyers' ids.
pub data Choices { most_buyers: BuyerLimit = 3, left_out: List<Text> = [] }

// `bid` is what the buyer's card would show for just these logs.
pub data Part { bid: Bid, logs: List<LoadLog> }

pub data Plan {
  parts: List<Part>,

  // These stay at home. No buyer who may be used has an estimate for any of the first.
  no_estimate: List<LoadLog>,
  not_worth_hauling: List<LoadLog>,

  // The best take-home for the whole load from one buyer who may be used.
  best_alone: Bid?,
}

pub fn Plan.total(self) -> Int { @parts.sum(part => part.bid.take_home()) }
