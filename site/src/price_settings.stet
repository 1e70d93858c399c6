// The price of a night, and changes to it.
import locale
import widgets/dialog
import ../../share/wording { pesos }
import ../../src/setup { ListedChange, Setup }
import ../../src/tariff { Price, PriceChange }
import ./layout { Field }

pub view PriceSettings(current: Setup) {
  <section class="prices">
    <h2>"Price of a night"</h2>
    if current.opening_price is some(opening) {
      <ul class="list">
        <li><p><strong>{pesos(opening)}</strong> " from the start"</p></li>
        for listed in current.changes key listed.change.from { <ChangeRow listed={listed}/> }
      </ul>
    }
    if current.may_set_opening { <OpeningForm/> } else { <ChangeForm/> }
  </section>
}

view ChangeRow(listed: ListedChange) {
  live start = locale.date(listed.change.from)

  <li>
    <p><strong>{pesos(listed.change.price)}</strong> " from {@start}"</p>
    if listed.may_cancel {
      <button
        class="ghost small"
        aria-label="Cancel the price from {@start}"
        on.click={await Server.setup.cancel_price(listed.change)}
      >
        "Cancel"
      </button>
    }
  </li>
}

view OpeningForm() {
  fn save(price: Price) {
    detail = "That covers every night so far, and can't be changed once a list has been accepted."
    if await dialog.confirm(
      "Charge {pesos(price)} a night?",
      detail: detail,
      accept: "Charge that",
    ) {
      await Server.setup.set_opening_price(price)
    }
  }

  <form on.submit={await save(form)}>
    <Field label="Pesos for each trailer" name="price" inputmode="decimal" required/>
    <button class="primary">"Set the price"</button>
  </form>
}

view ChangeForm() {
  // Returns false if the manager declines.
  fn save(change: PriceChange) -> Bool {
    otherwise = await Server.setup.price_on(change.from)
    is_agreed = await dialog.confirm(
      "Charge {pesos(change.price)} a night from {locale.date(change.from)}?",
      detail: "That night would otherwise cost {pesos(otherwise)}.",
      accept: "Charge that",
    )
    if is_agreed { await Server.setup.change_price(change) }
    is_agreed
  }

  <form on.submit={if await save(form) { form.reset() }}>
    <div class="row">
      <Field label="New price in pesos" name="price" inputmode="decimal" required/>
      <Field label="From the night of" name="from" type="date" required/>
    </div>
    <button>"Change the price"</button>
  </form>
}
