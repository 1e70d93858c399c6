// Saying whose some trailers are.
import calls
import widgets/dialog
import ../../src/carriers
import ../../src/trailers { Ownership, Trailer }
import ./list_parts { Plates, trailer_count }

// `picked` has the trailers as they were when the manager chose them.
pub view AssignDialog(picked: [Trailer], on.close) {
  live choices = Server.carriers.list()
  live ownerships =
    picked.map(trailer => Ownership { number: trailer.number, carrier_id: trailer.carrier_id })
  live decision = calls.deciding_on(@ownerships)
  live owned_count = picked.count(trailer => trailer.carrier_id is not none)

  <dialog.Dialog aria-label="Assign trailers" on.close={on.close()}>
    <form
      on.submit={
        await Server.trailers.assign(@decision.seen, form)
        on.close()
      }
    >
      <h2>"Assign {trailer_count(picked.size)}"</h2>
      <Plates numbers={picked.map(trailer => trailer.number)}/>
      if @owned_count > 0 {
        <p class="alert warning">
          "{@owned_count.with_noun("trailer has", "trailers have")} a carrier already. Past stays will move to the new one too."
        </p>
      }
      if @choices is some(choices) {
        if choices.is_empty() {
          <p><a href="/settings">"Add a carrier in Settings first."</a></p>
        }
        <label>
          "Belongs to"
          <select name="carrier_id" required={@owned_count == 0}>
            <option value="">
              if @owned_count == 0 { "Choose…" } else { "No carrier" }
            </option>
            for carrier in choices { <option value={carrier.id}>{carrier.name}</option> }
          </select>
        </label>
      }
      <footer>
        <button type="button" on.click={on.close()}>"Cancel"</button>
        <button class="primary" disabled={@choices is none}>"Assign"</button>
      </footer>
    </form>
  </dialog.Dialog>
}
