// Compares the buyers for one load.
import server/backend { User }
import ../share/haulage { Haulage }
import ../share/loads { Offer, Piece }
import ./access
import ./estimate { is_outlook_for, outlook }
import ./grade_shares { are_workings, split_by_grade }
import ./learning
import ./sight
import ./state { Buyer, State }

// The load needn't be the user's, or even exist, since an offer tells only of the buyer.
export query compare(user: User, db: State, load: List<Piece>) -> List<Offer> {
  claim succeeds == sight.is_member(user)
  claim if succeeds {
    every found in result { is_true_offer(found, db, load) }
  }

  // Every buyer who still buys is compared, and no other.
  claim if succeeds and not load.is_empty() {
    every id: Text {
      (db.buyers.row(id)?.is_buying == true) == any found in result { found.buyer_id == id }
    }
  }

  // This is the brief's rule, said without the pattern.
  claim if succeeds {
    every found in result {
      if any piece in load {
        not learning.has_ever_bought(db, found.buyer_id, piece.grade)
      } {
        found.outlook is :never_bought(_) and found.by_grade.is_empty()
      }
    }
  }

  buying = access.buyers(db, user).filter(((_, buyer)) => buyer.is_buying)
  if load.is_empty() { return [] }
  buying.map(((id, buyer)) => offer(db, id, buyer, load))
}

fn offer(db: State, buyer_id: Str, buyer: Buyer, load: [Piece]) -> Offer {
  claim result.buyer_id == buyer_id and result.buyer == buyer.name
  claim if db.buyers.row(buyer_id) == buyer { is_true_offer(result, db, load) }
  claim if any piece in load { not learning.has_ever_bought(db, buyer_id, piece.grade) } {
    result.outlook is :never_bought(_) and result.by_grade.is_empty()
  }

  pattern = learning.pattern_of(db, buyer_id)
  posted = db.current_prices(buyer_id)
  whole = outlook(load, pattern, posted?.prices)
  by_grade = if whole is :estimate(_) and posted is some(current) {
    split_by_grade(load, pattern, current.prices)
  } else {
    []
  }

  haulage = buyer.haulage.map(it => {
    it.per_delivery + load.sum(piece => it.for_log(piece.measures.volume()))
  })

  Offer { buyer_id, buyer: buyer.name, prices_day: posted?.day, outlook: whole, by_grade, haulage }
}

// ## What the claims compare with

// `pattern_of` and `current_prices` have claims of their own, which leave each just one answer.
spec fn is_true_offer(found: Offer, db: State, load: [Piece]) -> Bool {
  pattern = learning.pattern_of(db, found.buyer_id)
  posted = db.current_prices(found.buyer_id)
  db.buyers.row(found.buyer_id)?.name == found.buyer
    and found.prices_day == posted?.day
    and is_haulage_for(found.haulage, load, db.buyers.row(found.buyer_id)?.haulage)
    and is_outlook_for(found.outlook, load, pattern, posted?.prices)
    and match found.outlook {
      :estimate(whole) => are_workings(found.by_grade, whole, load, pattern, posted?.prices)
      else => found.by_grade.is_empty()
    }
}

spec fn is_haulage_for(found: Int?, load: [Piece], entered: Haulage?) -> Bool {
  haulage = entered else return found is none
  by_volume = load.sum(piece => haulage.per_cubic_meter * piece.measures.volume() / 1_000)
  found is some(cost) and cost == haulage.per_delivery + by_volume
}
