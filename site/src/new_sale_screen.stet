// Where a grower records a sale, and the grade that the buyer gave each log.
import drafts
import editing { Draft }
import router
import ../../share/grades { Grade }
import ../../src/buyers { BuyerReport }
import ../../src/logs { ReadyLog }
import ../../src/selling { LogToSell, Terms }
import ./layout { Field, Shell }
import ./plan_link { OtherBuyerWarning, PlannedPart }
import ./rupiah_field { PaymentField }
import ./sale_picks { EarlierGradesNotice, PickList, after_press, grade_on }
import ./today

part sale_draft

view NewSaleScreen(buyer: Text = "") at "/sales/new" in Shell {
  live ready = await Server.logs.ready()
  live reports = await Server.buyers.list()

  <title>"Record a sale"</title>
  <header>
    <hgroup>
      <h1>"Record a sale"</h1>
      <p>"Every sale that you record makes the estimates better for all of us."</p>
    </hgroup>
  </header>
  if @ready.is_empty() {
    <div class="empty">
      <p>"You have no graded logs to sell."</p>
      <a class="button" href="/logs">"Go to my logs"</a>
    </div>
  } else {
    <SaleForm ready={@ready} reports={@reports} buyer_id={buyer}/>
  }
}

view SaleForm(ready: [ReadyLog], reports: [BuyerReport], buyer_id: Str) {
  // No grade is filled in beforehand, since a default would flatter the buyer. The preset follows
  // today until the draft is edited.
  var draft = Draft<Entry>.blank().preset((edit new) => {
    new.buyer_id.set(buyer_id)
    new.day.set(today.date)
  })

  live picks = picks_in(@draft)
  live day = @draft.day.value() else today.date
  live planned = PlannedPart(buyer_id, router.fragment(), reports)

  fn press(log: ReadyLog, theirs: Grade) {
    pick = after_press(log, @picks.get(log.number), theirs)
    set_pick(edit @draft, log.number, pick)
  }

  <form
    class="wide-form"
    edits={edit @draft}
    key={1}
    on.submit={
      id = await record(ready, form)
      form.reset()
      router.push("/sales/{id}")
    }
  >
    <drafts.Autosave name="sale"/>
    <div class="columns">
      <section class="wide">
        <h2>"What grade did the buyer give?"</h2>
        <p class="muted">"Leave a log blank if it wasn't sold. Press a grade again to clear it."</p>
        <PickList
          ready={ready}
          picks={@picks}
          day={@day}
          planned={@planned}
          on.press={press(value.0, value.1)}
          on.leave_out={set_pick(edit @draft, value, none)}
        />
      </section>
      <section class="card stack stays-in-view">
        <TermsFields reports={reports} entry={edit @draft}/>
        <OtherBuyerWarning planned={@planned} chosen_id={@draft.buyer_id.text()}/>
        <EarlierGradesNotice ready={ready} picks={@picks} day={@day}/>
        <button class="primary">"Record sale of {@picks.size.with_noun("log", "logs")}"</button>
        <small class="muted">
          "This locks our grade for those logs. Only you will see the payment."
        </small>
      </section>
    </div>
  </form>
}

fn record(ready: [ReadyLog], entry: Entry) -> Text {
  on_day = Map.of(ready, log => (log.number, grade_on(log, entry.day)))
  logs = entry.picks().map((number, pick) => {
    // If it's gone, or had no grade that day, the server will say so.
    ours = if on_day.get(number) is some(some(grade)) { grade } else { pick.seen.latest }
    LogToSell { number, seen: pick.seen, ours, theirs: pick.theirs }
  })

  terms = Terms { buyer_id: entry.buyer_id, day: entry.day, paid: entry.paid }
  await Server.selling.record(logs, terms)
}

view TermsFields(reports: [BuyerReport], edit entry: Draft<Entry>) {
  <div>
    <label>
      "Buyer"
      <select value={edit @entry.buyer_id} required>
        <option value="">"Choose a buyer"</option>
        for report in reports { <option value={report.id}>{report.details.name}</option> }
      </select>
    </label>
  </div>
  <Field label="Day of the sale" type="date" value={edit @entry.day} required/>
  if @entry.day.value() is some(day) and day != today.date {
    <small class="warning" role="status">"This day isn't today."</small>
  }
  <PaymentField label="Rupiah paid, if you know yet" paid={edit @entry.paid}/>
}
