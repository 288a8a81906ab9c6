// The rules about buyers, their haulage and their price lists.
import server/saved_state { Tx }
import ../share/java_time { date_in_java }
import ./state { Actor, PostedPrices, State, name_key }

pub fn check(actor: Actor, before: State, after: State, edit tx: Tx) {
  State { buyers, price_lists, .. } = after

  is_office = actor.role is :grader | :manager
  kept_buyers = tx.keeps_rule(
    "only a grader or a manager changes buyers and prices",
    buyers.all_changes(before.buyers, (_, _, _) => is_office)
      and price_lists.all_changes(before.price_lists, (_, _, _) => is_office),
  )
  proved require kept_buyers

  // A unique index would stop the server from starting on namesakes that are already saved.
  has_own_name = buyers.all_new_values(
    before.buyers,
    buyer => name_key(buyer.name),
    key => buyers.count_by(it => it.name, key) == 1,
  )
  tx.guard_rule("no buyer is given another's name", has_own_name)

  kept_listed = tx.keeps_rule(
    "a buyer is never removed",
    buyers.all_changes(before.buyers, (_, _, now) => now is not none),
  )
  proved require kept_listed

  kept_postings = tx.keeps_rule(
    "a price list is for a known buyer, under today's date and the name of who posted it",
    price_lists.all_changes(
      before.price_lists,
      (key, _, now) => is_posted_truly(actor, after, key.0, now),
    ),
  )
  proved require kept_postings

  kept_prices = tx.keeps_rule(
    "a price list is never rewritten",
    price_lists.all_old_rows(before.price_lists, _ => false),
  )
  proved require kept_prices
}

fn is_posted_truly(actor: Actor, after: State, buyer_id: Str, now: PostedPrices?) -> Bool {
  posted = now else return true
  after.buyers.has(buyer_id)
    and posted.day == date_in_java(actor.at)
    and posted.poster_id == actor.id
}
