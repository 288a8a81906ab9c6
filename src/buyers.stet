// The buyers, with the price lists and haulage that the cooperative's office keeps for everyone.
import calls { Edit }
import time
import server/backend { Tx, User }
import ../share/haulage { Haulage }
import ../share/java_time { date_in_java }
import ../share/pattern { Pattern }
import ../share/prices { PriceList }
import ./access
import ./learning
import ./price_lists { current_prices }
import ./sight
import ./state { Buyer, Name, Note, PostedPrices, State }

pub data Details { name: Name, place: Note, phone: Note, is_buying: Bool = true }

fn Details.new(buyer: Buyer) -> Details {
  Details { name: buyer.name, place: buyer.place, phone: buyer.phone, is_buying: buyer.is_buying }
}

pub data DatedPrices { prices: PriceList, day: time.Date }

// `current` is none until the buyer's first price list is entered.
pub data BuyerReport {
  key id: Text,
  details: Details,
  current: DatedPrices?,
  haulage: Haulage?,
  pattern: Pattern,
}

fn BuyerReport.new(db: State, id: Str, buyer: Buyer) -> BuyerReport {
  current = current_prices(db, id).map(it => DatedPrices { prices: it.prices, day: it.day })
  pattern = learning.pattern_of(db, id)
  BuyerReport { id, details: Details(buyer), current, haulage: buyer.haulage, pattern }
}

spec fn is_true_report(report: BuyerReport, db: State) -> Bool {
  current = current_prices(db, report.id)
  learning.is_pattern_of(report.pattern, db, report.id)
    and report.details.name == db.buyers.row(report.id)?.name
    and report.haulage == db.buyers.row(report.id)?.haulage
    and report.current?.prices == current?.prices
    and report.current?.day == current?.day
}

export query list(user: User, db: State) -> List<BuyerReport> {
  claim succeeds == sight.is_member(user)
  claim if succeeds {
    every report in result { is_true_report(report, db) }
  }

  // A buyer who was left out would have their record hidden.
  claim if succeeds {
    every id: Text {
      (db.buyers.row(id) is not none) == any report in result { report.id == id }
    }
  }

  access.buyers(db, user).map(((id, buyer)) => BuyerReport(db, id, buyer))
}

export query one(user: User, db: State, id: Text) -> BuyerReport {
  claim succeeds == (sight.is_member(user) and db.buyers.row(id) is not none)
  claim if succeeds { result.id == id and is_true_report(result, db) }

  BuyerReport(db, id, access.buyer(db, user, id, :take_part))
}

export mutation add(user: User, edit db: State, edit tx: Tx, details: Details) -> Text {
  access.permit(user, :keep_buyers)
  id = tx.new_id()
  save(edit db, id, details)
  id
}

export mutation update(user: User, edit db: State, id: Text, change: Edit<Details>) -> Details {
  details = change.over(Details(access.buyer(db, user, id, :keep_buyers)))
  save(edit db, id, details)
  details
}

// A buyer who was listed twice would have their record split in two.
fn save(edit db: State, id: Str, details: Details) {
  claim db.buyers.row(id)?.haulage == (old db).buyers.row(id)?.haulage

  Details { name, place, phone, is_buying } = details
  key = state.name_key(name)
  is_new_name = db.buyers.get(id).map(it => state.name_key(it.name)) != key
  if is_new_name and db.buyers.count_by(it => it.name, key) > 0 {
    fail calls.invalid("There's already a buyer with that name.", field: "name")
  }

  db.buyers.put(id, Buyer { name, place, phone, is_buying, haulage: db.buyers.get(id)?.haulage })
}

// Posting the same prices again records that they still stand today. The form begins from none if
// the buyer has no list yet.
export mutation post_prices(
  user: User,
  edit db: State,
  edit tx: Tx,
  id: Text,
  change: Edit<PriceList?>,
) -> PriceList? {
  claim if succeeds {
    any list_id: Text {
      (old db).price_lists.row((id, list_id)) is none
        and db.price_lists.row((id, list_id)) is some(saved)
        and saved.prices == result
    }
  }

  _ = access.buyer(db, user, id, :keep_buyers)
  prices = change.over(current_prices(db, id)?.prices)
    else fail calls.invalid("Give prices for at least one size.")
  posted = PostedPrices { prices, day: date_in_java(tx.now), poster_id: user.id }
  db.price_lists.insert((id, tx.new_id()), posted)
  prices
}

// The form begins from none if the buyer's haulage hasn't been entered.
export mutation set_haulage(
  user: User,
  edit db: State,
  id: Text,
  change: Edit<Haulage?>,
) -> Haulage? {
  claim if succeeds {
    (old db).buyers.row(id) is some(was) and db.buyers.row(id) == Buyer { ..was, haulage: result }
  }

  // So no price list is made fresh, and no sale or grading record changes.
  claim identical(db, State { ..old db, buyers: db.buyers })
  claim every other: Text {
    other == id or db.buyers.row(other) == (old db).buyers.row(other)
  }

  var buyer = access.buyer(db, user, id, :keep_buyers)
  buyer.haulage = change.over(buyer.haulage) else fail calls.invalid("Enter both amounts.")
  db.buyers.put(id, buyer)
  buyer.haulage
}
