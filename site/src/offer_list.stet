// What each buyer would probably pay, best take-home first, and why the rest have no estimate.
import icons { Icon }
import locale
import ../../share/loads { Offer, Outlook }
import ../../src/buyers
import ./bid_card { BidCard }
import ./figures { rupiah }
import ./ranking { Finding, Upset }

pub view OfferList(offers: [Offer]) {
  live bids = ranking.ranked(offers)
  live unranked = offers.filter(offer => offer.outlook is not :estimate(_))

  if offers.is_empty() { <NoOffers/> }
  if ranking.finding(@bids) is some(finding) {
    <Headline finding={finding} upset={ranking.upset_by_haulage(@bids)}/>
  }
  for bid in ranking.by_take_home(@bids) key bid.offer.buyer_id {
    <BidCard bid={bid} among={@bids}/>
  }
  if not @unranked.is_empty() { <NoEstimate offers={@unranked}/> }
}

// A comparison leaves out the buyers who have stopped, so it can't tell whether there are any.
view NoOffers() {
  live listed = Server.buyers.list()

  reports = @listed else return

  if reports.is_empty() {
    <p class="empty">"There are no buyers yet. A grader or the manager adds them."</p>
  } else if reports.all(report => not report.details.is_buying) {
    <div class="empty">
      <p>"None of the buyers is buying now."</p>
      <a class="button" href="/buyers">"See the buyers"</a>
    </div>
  }
}

view NoEstimate(offers: [Offer]) {
  <div class="card stack no-estimate">
    <h2>"No estimate for this load"</h2>
    <ul class="list">
      for offer in offers {
        <li>
          <div>
            <a href="/buyers/{offer.buyer_id}">{offer.buyer}</a>
            <small>{why_not(offer.outlook)}</small>
          </div>
        </li>
      }
    </ul>
  </div>
}

view Headline(finding: Finding, upset: Upset?) {
  <div class="end-grain finding" role="status">
    <Icon name={icons.scale}/>
    match finding {
      :list_holds(best) => {
        <h2>"This time, the best price list holds up"</h2>
        <p>"Even after their grading, nobody with an estimate beats {best.offer.buyer}."</p>
      }
      :list_misleads(tempting, best, pays_least) => {
        <h2>
          if pays_least {
            "The best price list brings the worst payment"
          } else {
            "The best price list isn't the best payment"
          }
        </h2>
        <p>
          "Of those with an estimate, {tempting.offer.buyer} promises the most, but {best.offer.buyer} would probably pay "
          <strong>"{rupiah(best.probable - tempting.probable)} more"</strong>
          "."
        </p>
      }
    }
    if upset is some(it) {
      <p>
        "{it.nearer.offer.buyer} leaves "
        <strong>"{rupiah(it.amount)} more"</strong>
        " after haulage than {it.payer.offer.buyer}."
      </p>
    }
  </div>
}

fn why_not(outlook: Outlook) -> Text {
  match outlook {
    :never_bought(grades) => {
      letters = locale.list(grades.map(grade => Text(grade.letter)), :disjunction)
      "They've never bought a grade {letters} log from the cooperative."
    }
    :sizes_not_taken(sizes) => {
      "They have no price for {locale.list(sizes.map(size => Text(size.name)), :disjunction)} logs."
    }
    :no_prices => "Their prices haven't been entered."
    :estimate(_) => ""
  }
}
