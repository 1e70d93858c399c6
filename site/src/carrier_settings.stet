// Adding and renaming carriers.
import editing { Draft }
import ../../src/carriers { Carrier }

pub view CarrierSettings(all: [Carrier]) {
  <section class="carriers">
    <h2>"Carriers"</h2>
    <form
      class="row"
      on.submit={
        _ = await Server.carriers.add(form)
        form.reset()
      }
    >
      <div><input name="name" aria-label="New carrier" placeholder="Company name" required/></div>
      <button>"Add carrier"</button>
    </form>
    if all.is_empty() {
      <p class="muted">
        "Add each company that parks here. You can then give it trailers and people."
      </p>
    }
    <ul class="list">
      for carrier in all { <CarrierRow carrier={carrier}/> }
    </ul>
  </section>
}

view CarrierRow(carrier: Carrier) {
  var is_editing = false

  <li tabindex="-1">
    if @is_editing {
      <NameEditor carrier={carrier} on.close={@is_editing = false}/>
    } else {
      <p>{carrier.name}</p>
      <button class="ghost small" aria-label="Rename {carrier.name}" on.click={@is_editing = true}>
        "Rename"
      </button>
    }
  </li>
}

view NameEditor(carrier: Carrier, on.close) {
  var draft = Draft.of(carrier.name)

  <form
    class="row"
    edits={edit @draft}
    key={carrier.id}
    on.submit={
      await Server.carriers.rename(carrier.id, form)
      on.close()
    }
  >
    <div><input aria-label="Carrier's name" value={edit @draft} required autofocus/></div>
    <button class="primary">"Save"</button>
    <button type="button" on.click={on.close()}>"Cancel"</button>
  </form>
}
