// One buyer's estimate, beside what their price list promises and what's left after haulage.
import locale
import time
import ../../share/loads { Bid, Offer }
import ../../share/pattern { enough_logs }
import ./figures { Change, rupiah }
import ./today
import ./workings { Workings }

const days_prices_stay_fresh = 60

pub view BidCard(bid: Bid, among: [Bid]) {
  live offer = bid.offer
  live longest = among.map(it => max(it.listed, it.probable)).max() else 0

  <div role="group" class="card stack bid" aria-label={@offer.buyer}>
    <div class="top">
      <div class="row">
        <h3><a href="/buyers/{@offer.buyer_id}">{@offer.buyer}</a></h3>
        if among.size > 1 and among.all(it => it.take_home() <= bid.take_home()) {
          <span class="badge primary">"Best take-home"</span>
        }
        if among.size > 1 and among.all(it => it.probable <= bid.probable) {
          <span class="badge success">"Best payment"</span>
        }
        if among.size > 1 and among.all(it => it.listed <= bid.listed) {
          <span class="badge warning">"Best price list"</span>
        }
      </div>
      <p>
        <small class="muted">"probably "</small>
        <strong class="probable">{rupiah(bid.probable)}</strong>
      </p>
    </div>
    <PaymentBar bid={bid} longest={@longest}/>
    <p class="sums">
      <span>"Their list says {rupiah(bid.listed)}"</span>
      <span>"Their grading: " <Change amount={bid.probable - bid.listed}/></span>
    </p>
    <TakeHome bid={bid}/>
    <Cautions offer={@offer}/>
    <Workings offer={@offer}/>
  </div>
}

// The solid part is the probable payment, and the hatched part is what downgrading would take.
view PaymentBar(bid: Bid, longest: Int) {
  live paid = F64(bid.probable) * 100.0 / F64(longest)
  live lost = F64(bid.listed - bid.probable) * 100.0 / F64(longest)

  <div class="bar" aria-hidden="true">
    <span class="paid" style.width="{@paid}%"></span>
    if @lost > 0.0 { <span class="lost shift-down" style.width="{@lost}%"></span> }
  </div>
}

pub view TakeHome(bid: Bid) {
  <p class="take-home">
    <span class="muted">"Haulage {rupiah(bid.haulage())}"</span>
    <span>
      "Take-home " <strong class.danger={bid.take_home() < 0}>{rupiah(bid.take_home())}</strong>
    </span>
  </p>
  if bid.offer.haulage is none {
    <small class="muted">"Haulage hasn't been entered, so it counts as nothing."</small>
  }
}

pub view Cautions(offer: Offer) {
  live scarce = offer.by_grade
    .filter(share => share.record.total() < enough_logs)
    .map(share => "{share.record.total().with_noun("log", "logs")} of grade {share.grade.letter}")

  if not @scarce.is_empty() {
    <small class="warning">"A rough guess: they've bought only {locale.list(@scarce)}."</small>
  }
  if offer.prices_day is some(day) and time.days_between(day, today.date) > days_prices_stay_fresh {
    <small class="warning">
      "These prices are from {locale.date(day)}, so ask if they still stand."
    </small>
  }
}
