// Finds the price list that a buyer has now, or had on some day.
import time
import ../share/prices { PriceList }
import ./state { PostedPrices, State }

// A later list has a later id.
pub fn current_prices(db: State, buyer_id: Str) -> PostedPrices? {
  claim (result is none) == every id: Text { db.price_lists.row((buyer_id, id)) is none }
  claim if result is some(posted) {
    any id: Text {
      db.price_lists.row((buyer_id, id)) == posted
        and every later: Text { later <= id or db.price_lists.row((buyer_id, later)) is none }
    }
  }

  newest = db.price_lists.all().under(buyer_id).reversed().limit(1).to_list()
  (key, posted) = try newest.first()
  prove key.0 == buyer_id
  prove db.price_lists.row((buyer_id, key.1)) == posted
  prove every later: Text {
    later <= key.1 or db.price_lists.row((buyer_id, later)) is none
  }

  posted
}

pub fn prices_on(db: State, buyer_id: Str, day: time.Date) -> PriceList? {
  claim (result is none) == every id: Text { not was_posted_by(db, buyer_id, id, day) }
  claim if result is some(prices) {
    any id: Text {
      was_posted_by(db, buyer_id, id, day)
        and db.price_lists.row((buyer_id, id))?.prices == prices
        and every later: Text { later <= id or not was_posted_by(db, buyer_id, later, day) }
    }
  }

  lists = db.price_lists.all().under(buyer_id).to_list()
  (key, posted) = try lists.last_where(((_, it)) => it.day <= day)
  prove key.0 == buyer_id
  prove db.price_lists.row((buyer_id, key.1)) == posted
  prove every later: Text {
    later <= key.1 or not was_posted_by(db, buyer_id, later, day)
  }

  posted.prices
}

spec fn was_posted_by(db: State, buyer_id: Str, id: Str, day: time.Date) -> Bool {
  db.price_lists.row((buyer_id, id)) is some(posted) and posted.day <= day
}
