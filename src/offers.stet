// Compares the buyers for one load.
import server/backend { User }
import ../share/haulage { Haulage }
import ../share/loads { Offer, Piece }
import ../share/pattern { Pattern }
import ./access
import ./estimate { is_outlook_for, outlook }
import ./grade_shares { are_workings, split_by_grade }
import ./learning
import ./price_lists { current_prices }
import ./sight
import ./state { Buyer, PostedPrices, State }

// The load needn't be the user's, or even exist, since an offer tells only of the buyer.
export query compare(user: User, db: State, load: List<Piece>) -> List<Offer> {
  claim succeeds == sight.is_member(user)
  claim if succeeds {
    every found in result { is_true_offer(found, db, load) }
  }

  // Every buyer who still buys is compared, and no other.
  claim if succeeds and not load.is_empty() {
    every id: Text {
      (db.buyers.row(id)?.is_buying == true) == any found in result { found.buyer_id == id }
    }
  }

  // This is the brief's rule, said without the pattern.
  claim if succeeds {
    every found in result {
      if any piece in load {
        not learning.has_ever_bought(db, found.buyer_id, piece.grade)
      } {
        found.outlook is :never_bought(_) and found.by_grade.is_empty()
      }
    }
  }

  buying = bidders(db, user)
  if load.is_empty() { return [] }
  buying.map(bidder => bidder.offer(load))
}

// A buyer, with all that their offers rest on.
pub data Bidder { id: Text, buyer: Buyer, pattern: Pattern, posted: PostedPrices? }

// The buyers who still buy, by name.
pub fn bidders(db: State, user: User) -> List<Bidder> {
  claim succeeds == sight.is_member(user)
  claim if succeeds {
    every bidder in result { is_true_bidder(bidder, db) }
  }

  claim if succeeds {
    every id: Text {
      (db.buyers.row(id)?.is_buying == true) == any bidder in result { bidder.id == id }
    }
  }

  buying = access.buyers(db, user).filter(((_, buyer)) => buyer.is_buying)
  buying.map(((id, buyer)) => {
    Bidder { id, buyer, pattern: learning.pattern_of(db, id), posted: current_prices(db, id) }
  })
}

pub fn Bidder.offer(self, load: [Piece]) -> Offer {
  claim is_offer_by(result, self, load)

  whole = outlook(load, @pattern, @posted?.prices)
  by_grade = if whole is :estimate(_) and @posted is some(current) {
    split_by_grade(load, @pattern, current.prices)
  } else {
    []
  }

  haulage = @buyer.haulage.map(it => {
    it.per_delivery + load.sum(piece => it.for_log(piece.measures.volume()))
  })

  Offer {
    buyer_id: @id,
    buyer: @buyer.name,
    prices_day: @posted?.day,
    outlook: whole,
    by_grade,
    haulage,
  }
}

// ## What the claims compare with

// `pattern_of` and `current_prices` have claims of their own, which leave each just one answer.
pub spec fn saved_bidder(db: State, id: Str) -> Bidder? {
  buyer = try db.buyers.row(id)
  Bidder { id, buyer, pattern: learning.pattern_of(db, id), posted: current_prices(db, id) }
}

spec fn is_true_bidder(bidder: Bidder, db: State) -> Bool { saved_bidder(db, bidder.id) == bidder }

spec fn is_true_offer(found: Offer, db: State, load: [Piece]) -> Bool {
  saved_bidder(db, found.buyer_id) is some(bidder) and is_offer_by(found, bidder, load)
}

pub spec fn is_offer_by(found: Offer, bidder: Bidder, load: [Piece]) -> Bool {
  Bidder { id, buyer, pattern, posted } = bidder
  found.buyer_id == id
    and found.buyer == buyer.name
    and found.prices_day == posted?.day
    and is_haulage_for(found.haulage, load, buyer.haulage)
    and is_outlook_for(found.outlook, load, pattern, posted?.prices)
    and match found.outlook {
      :estimate(whole) => are_workings(found.by_grade, whole, load, pattern, posted?.prices)
      else => found.by_grade.is_empty()
    }
}

spec fn is_haulage_for(found: Int?, load: [Piece], entered: Haulage?) -> Bool {
  haulage = entered else return found is none
  by_volume = load.sum(piece => haulage.per_cubic_meter * piece.measures.volume() / 1_000)
  found is some(cost) and cost == haulage.per_delivery + by_volume
}
