// One buyer: how they grade, what they paid, and what they say that they pay.
import locale
import ../../src/account
import ../../src/buyers
import ../../src/payments
import ./buyer_forms { EditBuyerDialog }
import ./figures { rupiah }
import ./flow_diagram { FlowDiagram }
import ./grading_record { PatternTable, RecordSummary }
import ./layout { Shell }
import ./payment_section { PaymentSection }
import ./price_table { PriceTable }

view BuyerScreen(id: Text) at "/buyers/{id}" in Shell {
  live me = await Server.account.me()
  live report = await Server.buyers.one(id)
  live payment_record = await Server.payments.by_buyer(id)
  live buyer = @report.details
  var is_editing = false

  <title>{@buyer.name}</title>
  <header>
    <hgroup>
      <h1>{@buyer.name}</h1>
      <p>{[@buyer.place, @buyer.phone].filter(it => not it.is_blank()).join(" · ")}</p>
    </hgroup>
    if @me.rights.has(:keep_buyers) {
      <button on.click={@is_editing = true}>"Edit details"</button>
      <a class="button" href="/buyers/{id}/haulage">"Update haulage"</a>
      <a class="button primary" href="/buyers/{id}/prices">"Update prices"</a>
    }
  </header>
  if not @buyer.is_buying {
    <p class="alert warning">
      "This buyer no longer buys from us, so they're left out of comparisons."
    </p>
  }
  <div class="columns">
    <section>
      <h2>"How they grade"</h2>
      <RecordSummary pattern={@report.pattern}/>
      if @report.pattern.total() > 0 { <PatternTable pattern={@report.pattern}/> }
    </section>
    if @report.pattern.total() > 0 {
      <section><h2>"Where our logs end up"</h2><FlowDiagram pattern={@report.pattern}/></section>
    }
  </div>
  <PaymentSection record={@payment_record} sees_all_sales={@me.rights.has(:audit_sales)}/>
  <section>
    <h2>"Price list"</h2>
    if @report.current is some(current) {
      <p class="muted">
        "For a cubic meter, by their own grade, as of {locale.date(current.day)}."
      </p>
      <PriceTable prices={current.prices}/>
    } else {
      <p class="empty">"No prices have been entered yet."</p>
    }
  </section>
  <section>
    <h2>"Haulage"</h2>
    if @report.haulage is some(haulage) {
      <ul class="list short-form haulage">
        <li><div>"Each delivery"</div><strong>{rupiah(haulage.per_delivery)}</strong></li>
        <li><div>"Each cubic meter"</div><strong>{rupiah(haulage.per_cubic_meter)}</strong></li>
      </ul>
    } else {
      <p class="empty">"Haulage hasn't been entered, so it counts as nothing."</p>
    }
  </section>
  if @is_editing {
    <EditBuyerDialog report={@report} on.close={@is_editing = false}/>
  }
}
