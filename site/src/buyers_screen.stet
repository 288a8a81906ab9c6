// Every buyer that the cooperative deals with.
import icons { Icon }
import ../../src/account
import ../../src/buyers { BuyerReport }
import ./buyer_forms { NewBuyerDialog }
import ./grading_record { RecordSummary, fairest_first }
import ./layout { Shell }

view BuyersScreen() at "/buyers" in Shell {
  live me = await Server.account.me()
  live reports = await Server.buyers.list()
  var is_adding = false

  <title>"Buyers"</title>
  <header>
    <hgroup>
      <h1>"How buyers grade our teak"</h1><p>"Those who downgrade the least come first."</p>
    </hgroup>
    if @me.rights.has(:keep_buyers) {
      <button class="primary" on.click={@is_adding = true}>"Add a buyer"</button>
    }
  </header>
  if @reports.is_empty() {
    <div class="empty">
      <Icon name={icons.truck}/>
      <p>"There are no buyers yet. A grader or the manager adds them."</p>
    </div>
  }
  <ul class="card-grid">
    for report in @reports.sorted_by(it => (not it.details.is_buying, fairest_first(it.pattern))) {
      <BuyerCard report={report}/>
    }
  </ul>
  if @is_adding { <NewBuyerDialog on.close={@is_adding = false}/> }
}

view BuyerCard(report: BuyerReport) {
  <li class="card stack">
    <hgroup>
      <h2><a href="/buyers/{report.id}">{report.details.name}</a></h2>
      <p>{report.details.place}</p>
    </hgroup>
    <RecordSummary pattern={report.pattern}/>
    if not report.details.is_buying { <span class="badge">"No longer buying"</span> }
  </li>
}
