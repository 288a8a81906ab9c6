// The form for what it costs to get logs to a buyer.
import drafts
import editing { Draft }
import router
import ../../src/buyers
import ./layout { SaveOrCancel, Shell }
import ./rupiah_field { DeliveryCostField, VolumeCostField }

view HaulageScreen(id: Text) at "/buyers/{id}/haulage" in Shell {
  live report = await Server.buyers.one(id)
  var draft = Draft.of(@report.haulage)

  <title>"Haulage to {@report.details.name}"</title>
  <header>
    <hgroup>
      <h1>"Haulage to {@report.details.name}"</h1>
      <p>"A load costs one delivery, plus an amount for its volume. Either may be 0."</p>
    </hgroup>
  </header>
  <form
    class="short-form"
    edits={edit @draft}
    key={id}
    on.submit={
      await Server.buyers.set_haulage(id, form)
      router.push("/buyers/{id}")
    }
  >
    <drafts.Autosave name="haulage"/>
    <DeliveryCostField cost={edit @draft.per_delivery}/>
    <VolumeCostField cost={edit @draft.per_cubic_meter}/>
    <SaveOrCancel on.cancel={router.push("/buyers/{id}")}/>
  </form>
}
