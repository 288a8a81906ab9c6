// The dialogs that add a buyer and change their details.
import editing { Draft }
import router
import widgets/dialog
import ../../src/buyers { BuyerReport, Details }
import ./layout { Field, SaveOrCancel }

pub view NewBuyerDialog(on.close) {
  var draft = Draft<Details>.blank()

  <dialog.Dialog aria-label="New buyer" on.close={on.close()}>
    <form
      edits={edit @draft}
      key={1}
      on.submit={
        id = await Server.buyers.add(form)
        router.push("/buyers/{id}/prices")
      }
    >
      <h2>"New buyer"</h2>
      <BuyerFields buyer={edit @draft}/>
      <SaveOrCancel on.cancel={on.close()}/>
    </form>
  </dialog.Dialog>
}

pub view EditBuyerDialog(report: BuyerReport, on.close) {
  var draft = Draft.of(report.details)

  <dialog.Dialog aria-label="Buyer's details" on.close={on.close()}>
    <form
      edits={edit @draft}
      key={report.id}
      on.submit={
        await Server.buyers.update(report.id, form)
        on.close()
      }
    >
      <h2>"Buyer's details"</h2>
      <BuyerFields buyer={edit @draft}/>
      <label>
        <input type="checkbox" role="switch" checked={edit @draft.is_buying}/>
        "Still buying from us"
      </label>
      <SaveOrCancel on.cancel={on.close()}/>
    </form>
  </dialog.Dialog>
}

view BuyerFields(edit buyer: Draft<Details>) {
  <Field label="Name" value={edit @buyer.name} required autocomplete="off"/>
  <Field label="Town or village" value={edit @buyer.place} autocomplete="off"/>
  <Field label="Phone" type="tel" value={edit @buyer.phone} autocomplete="off"/>
}
