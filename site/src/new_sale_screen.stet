// Where a grower records a sale, and the grade that the buyer gave each log.
import router
import ../../share/grades { Grade }
import ../../share/java_time { date_in_java }
import ../../src/buyers { BuyerReport }
import ../../src/logs { ReadyLog }
import ../../src/sales { Verdict }
import ./figures { dimensions }
import ./grade_mark { GradeMark, GradePicker }
import ./layout { Field, Shell }

view NewSaleScreen(buyer: Text = "") at "/sales/new" in Shell {
  live ready = await Server.logs.ready()
  live reports = await Server.buyers.list()

  <title>"Record a sale"</title>
  <header>
    <hgroup>
      <h1>"Record a sale"</h1>
      <p>"Every sale that you record makes the estimates better for all of us."</p>
    </hgroup>
  </header>
  if @ready.is_empty() {
    <div class="empty">
      <p>"You have no graded logs to sell."</p>
      <a class="button" href="/logs">"Go to my logs"</a>
    </div>
  } else {
    <SaleForm ready={@ready} reports={@reports} buyer_id={buyer}/>
  }
}

view SaleForm(ready: [ReadyLog], reports: [BuyerReport], buyer_id: Str) {
  // No grade is filled in beforehand, since a default would flatter the buyer.
  var theirs = Map<Int, Grade>()
  live verdicts = ready.filter_map(log => {
    @theirs.get(log.number)
      .map(grade => Verdict { number: log.number, ours: log.grade, theirs: grade })
  })

  // A second press takes the log out of the sale.
  fn pick(number: Int, grade: Grade) {
    if @theirs.get(number) == grade {
      _ = @theirs.swap_remove(number)
    } else {
      @theirs[number] = grade
    }
  }

  <form
    class="wide-form"
    on.submit={
      // allow(unchecked-edit): the form only suggests a buyer and today's date, for a new sale.
      id = await Server.sales.record(@verdicts, form)
      router.push("/sales/{id}")
    }
  >
    <div class="columns">
      <section class="wide">
        <h2>"What grade did the buyer give?"</h2>
        <p class="muted">"Leave a log blank if it wasn't sold. Press a grade again to clear it."</p>
        <ul class="list">
          for log in ready {
            <LogRow log={log} theirs={@theirs.get(log.number)} on.pick={pick(log.number, value)}/>
          }
        </ul>
      </section>
      <section class="card stack stays-in-view">
        <TermsFields reports={reports} buyer_id={buyer_id}/>
        <button class="primary">"Record sale of {@verdicts.size.with_noun("log", "logs")}"</button>
        <small class="muted">
          "This locks our grade for those logs. Only you will see the payment."
        </small>
      </section>
    </div>
  </form>
}

view LogRow(log: ReadyLog, theirs: Grade?, on.pick: Grade) {
  <li>
    <GradeMark grade={log.grade}/>
    <div>"Log {log.number}"<small>{dimensions(log.measures)}</small></div>
    <GradePicker label="Sold log {log.number} as" chosen={theirs} on.pick={on.pick(value)}/>
  </li>
}

view TermsFields(reports: [BuyerReport], buyer_id: Str) {
  var today = date_in_java(Clock.now())

  <div>
    <label>
      "Buyer"
      <select name="buyer_id" value={buyer_id} required>
        <option value="">"Choose a buyer"</option>
        for report in reports { <option value={report.id}>{report.details.name}</option> }
      </select>
    </label>
  </div>
  <Field label="Day of the sale" name="day" type="date" value="{@today}" required/>
  <Field label="Rupiah paid, if you know yet" name="paid" inputmode="numeric" autocomplete="off"/>
}
