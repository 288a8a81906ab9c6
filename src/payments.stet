// Whether a buyer pays what their list says. This has only what the user's own receipts show, since
// even a total with no names would give away a payment by how it changed.
import server/backend { User }
import ./access
import ./receipts { Receipt, Summary }
import ./state { State }

const most_listed = 5

// These cover the sales that have both a due and a payment, whether or not they're listed.
pub data Totals { sale_count: Int, paid: Int, due: Int }

pub data PaymentRecord { latest: List<Summary>, totals: Totals }

export query by_buyer(user: User, db: State, id: Text) -> PaymentRecord {
  _ = access.buyer(db, user, id, :take_part)
  sales = access.sales(db, user)
    .filter(((_, sale)) => sale.buyer_id == id and sale.canceler_id is none)
    .map(((sale_id, sale)) => Receipt(db, user, sale_id, sale).summary)
  PaymentRecord { latest: latest_of(sales), totals: totals_of(sales) }
}

// A sale that was recorded later has a later id.
fn latest_of(sales: [Summary]) -> List<Summary> {
  var latest = sales.sorted_by(sale => (sale.day, sale.id[..])).reversed()
  latest.truncate(most_listed)
  latest
}

fn totals_of(sales: [Summary]) -> Totals {
  var totals = Totals { sale_count: 0, paid: 0, due: 0 }
  for sale in sales {
    (some(paid), some(worth)) = (sale.paid, sale.worth) else continue
    totals.sale_count += 1
    totals.paid += paid
    totals.due += worth.by_theirs
  }

  totals
}
