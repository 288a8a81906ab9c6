// The form for a buyer's new price list, which starts from their current one.
import drafts
import editing { Draft }
import router
import ../../share/grades { Grade }
import ../../share/prices { Price, Rates }
import ../../share/timber { SizeClass }
import ../../src/buyers
import ./figures { rupiah }
import ./layout { SaveOrCancel, Shell }
import ./rupiah_field { PriceInput }

view PricesScreen(id: Text) at "/buyers/{id}/prices" in Shell {
  live report = await Server.buyers.one(id)
  var draft = Draft.of(@report.current?.prices)

  <title>"Prices of {@report.details.name}"</title>
  <header>
    <hgroup>
      <h1>"Prices of {@report.details.name}"</h1>
      <p>
        "In rupiah for a cubic meter. If nothing has changed, save to confirm that they still stand."
      </p>
    </hgroup>
  </header>
  <form
    class="wide-form"
    edits={edit @draft}
    key={id}
    on.submit={
      await Server.buyers.post_prices(id, form)
      router.push("/buyers/{id}")
    }
  >
    <drafts.Autosave name="prices"/>
    <RatesFields size={:small} rates={edit @draft.small}/>
    <RatesFields size={:medium} rates={edit @draft.medium}/>
    <RatesFields size={:large} rates={edit @draft.large}/>
    <SaveOrCancel on.cancel={router.push("/buyers/{id}")}/>
  </form>
}

view RatesFields(size: SizeClass, edit rates: Draft<Rates?>) {
  <div class="card stack">
    <label>
      <input type="checkbox" role="switch" checked={edit @rates}/>
      "Buys {size.name} logs, {size.diameters}"
    </label>
    if @rates.is_on() {
      <div class="field-row">
        <PriceField size={size} grade={:a} price={edit @rates.a}/>
        <PriceField size={size} grade={:b} price={edit @rates.b}/>
        <PriceField size={size} grade={:c} price={edit @rates.c}/>
        <PriceField size={size} grade={:d} price={edit @rates.d}/>
      </div>
    }
  </div>
}

// Zeros are easy to miscount, so the price is written out under its field.
view PriceField(size: SizeClass, grade: Grade, edit price: Draft<Price>) {
  <div>
    <label>
      "Grade {grade.letter}"
      <PriceInput label="{size.label} {grade.letter}" price={edit @price}/>
      if @price.value() is some(typed) { <small>{rupiah(typed)}</small> }
    </label>
  </div>
}
