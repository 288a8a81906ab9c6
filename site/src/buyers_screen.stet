// Every buyer that the cooperative deals with.
import icons { Icon }
import ../../share/pattern { enough_logs }
import ../../src/account
import ../../src/buyers { BuyerReport }
import ./buyer_forms { NewBuyerDialog }
import ./grading_record { RecordSummary }
import ./layout { Shell }

view BuyersScreen() at "/buyers" in Shell {
  live me = await Server.account.me()
  live reports = await Server.buyers.list()
  var is_adding = false

  <title>"Buyers"</title>
  <header>
    <hgroup>
      <h1>"How buyers grade our teak"</h1>
      <p>"Of those whom we know well enough, the least likely to downgrade come first."</p>
    </hgroup>
    if @me.rights.has(:keep_buyers) {
      <button class="primary" on.click={@is_adding = true}>"Add a buyer"</button>
    }
  </header>
  if @reports.is_empty() {
    <div class="empty">
      <Icon name={icons.truck}/>
      <p>"There are no buyers yet. A grader or the manager adds them."</p>
    </div>
  }
  <ul class="card-grid">
    for report in @reports.sorted_by(fairest_first) { <BuyerCard report={report}/> }
  </ul>
  if @is_adding { <NewBuyerDialog on.close={@is_adding = false}/> }
}

// Two lucky logs mustn't put a buyer above one who has been fair with hundreds.
fn fairest_first(report: BuyerReport) -> (Bool, Bool, Int) {
  total = report.pattern.total()
  share = if total == 0 { Int.max_value() } else { report.pattern.moved(:down) * 10_000 / total }
  (not report.details.is_buying, total < enough_logs, share)
}

view BuyerCard(report: BuyerReport) {
  <li class="card stack">
    <div class="row">
      <hgroup>
        <h2><a href="/buyers/{report.id}">{report.details.name}</a></h2>
        <p>{report.details.place}</p>
      </hgroup>
      if not report.details.is_buying {
        <span class="badge end">"No longer buying"</span>
      } else if report.pattern.total() < enough_logs {
        <span class="badge warning end">"Too soon to judge"</span>
      }
    </div>
    <RecordSummary pattern={report.pattern}/>
  </li>
}
