// Compares the buyers for one load.
import server/backend { User }
import ../share/loads { GradeShare, Offer, Piece }
import ../share/pattern { Pattern }
import ../share/prices { PriceList }
import ./access
import ./estimate { grades_in, outlook }
import ./learning
import ./state { Buyer, State }

// The load needn't be the user's, or even exist, since an offer tells only of the buyer.
export query compare(user: User, db: State, load: List<Piece>) -> List<Offer> {
  buying = access.buyers(db, user).filter(((_, buyer)) => buyer.is_buying)
  if load.is_empty() { return [] }
  buying.map(((id, buyer)) => offer(db, id, buyer, load))
}

fn offer(db: State, buyer_id: Str, buyer: Buyer, load: [Piece]) -> Offer {
  claim if any piece in load { not learning.has_ever_bought(db, buyer_id, piece.grade) } {
    result.outlook is :never_bought(_) and result.by_grade.is_empty()
  }

  pattern = learning.pattern_of(db, buyer_id)
  posted = db.current_prices(buyer_id)
  whole = outlook(load, pattern, posted?.prices)
  by_grade = if whole is :estimate(_) { split_by_grade(load, pattern, posted?.prices) } else { [] }
  Offer { buyer_id, buyer: buyer.name, prices_day: posted?.day, outlook: whole, by_grade }
}

fn split_by_grade(load: [Piece], pattern: Pattern, prices: PriceList?) -> List<GradeShare> {
  grades_in(load).filter_map(grade => {
    pieces = load.filter(piece => piece.grade == grade)
    :estimate(estimate) = outlook(pieces, pattern, prices) else return none
    some(GradeShare { grade, log_count: pieces.size, record: pattern.counts(grade), estimate })
  })
}
