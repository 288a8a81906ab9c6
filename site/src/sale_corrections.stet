// The buttons that correct or cancel a sale.
import calls
import drafts
import editing { Draft }
import widgets/dialog
import ../../share/grades { Grade }
import ../../src/corrections
import ../../src/receipts { Receipt }
import ../../src/sales { Correction }
import ./grade_mark { GradePicker }
import ./layout { SaveOrCancel }
import ./rupiah_field { PaymentField }

pub view SaleCorrections(receipt: Receipt) {
  live decision = calls.deciding_on(receipt)
  var is_correcting = drafts.exists("correction")

  <button
    on.click={
      is_sure = await dialog.confirm(
        "Cancel this sale?",
        detail: "It will stop counting toward the buyer's record. Its logs can be sold again, but their grades stay locked.",
        accept: "Cancel it",
        decline: "Keep it",
        is_destructive: true,
      )
      if is_sure { await Server.corrections.cancel(@decision.seen) }
    }
  >
    "Cancel sale"
  </button>
  if receipt.summary.is_own {
    <button class="primary" on.click={@is_correcting = true}>"Edit grades or payment"</button>
  }
  if @is_correcting {
    <CorrectionDialog receipt={receipt} on.close={@is_correcting = false}/>
  }
}

view CorrectionDialog(receipt: Receipt, on.close) {
  var draft = Draft.of(Correction(receipt.lines, receipt.summary.paid))

  fn pick(number: Int?, grade: Grade) {
    position = @draft.verdicts.find_where(it => it.number.value() == number) else return
    @draft.verdicts[position].theirs.set(grade)
  }

  <dialog.Dialog aria-label="Edit this sale" on.close={on.close()}>
    <form
      edits={edit @draft}
      key={receipt.summary.id}
      on.submit={
        await Server.corrections.correct(receipt.summary.id, form)
        on.close()
      }
    >
      <h2>"What did {receipt.summary.buyer} give?"</h2>
      <drafts.Autosave name="correction"/>
      <PaymentField label="Rupiah paid" paid={edit @draft.paid}/>
      <ul class="list scrolls">
        for verdict in @draft.verdicts {
          <li>
            <div>
              "Log {verdict.number.text()}"
              if verdict.ours.value() is some(ours) { <small>"Our grade: {ours.letter}"</small> }
            </div>
            <GradePicker
              label="Sold log {verdict.number.text()} as"
              chosen={verdict.theirs.value()}
              on.pick={pick(verdict.number.value(), value)}
            />
          </li>
        }
      </ul>
      <SaveOrCancel on.cancel={on.close()}/>
    </form>
  </dialog.Dialog>
}
