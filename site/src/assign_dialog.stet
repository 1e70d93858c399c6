// Saying whose some stays are.
import calls
import widgets/dialog
import ../../share/wording { span_name }
import ../../src/carriers
import ../../src/ownership { OwnedStay }
import ../../src/trailers
import ./night_parts { stay_count }

// It's offered for an unassigned stay too, which may have records that disagree.
const no_carrier = "none"

// `picked` has the stays as they were when the manager chose them.
pub view AssignDialog(picked: List<OwnedStay>, on.close) {
  live choices = Server.carriers.list()
  live decision = calls.deciding_on(picked)
  live owned_count = picked.count(stay => stay.carrier_id is not none)

  fn assign(choice: Text) {
    await Server.trailers.assign(
      @decision.seen,
      if choice == no_carrier { none } else { some(choice) },
    )
    await on.close()
  }

  <dialog.Dialog aria-label="Assign stays" on.close={on.close()}>
    <form on.submit={await assign(form)}>
      <h2>"Assign {stay_count(picked.size)}"</h2>
      <ul class="plates">
        for i, stay in picked key i {
          <li class="plate">
            "{stay.span.number} "
            <small>{span_name(stay.span.first, stay.span.last, with_year: true)}</small>
          </li>
        }
      </ul>
      if @owned_count > 0 {
        <p class="alert warning">
          "{@owned_count.with_noun("stay has", "stays have")} a carrier already. Nights that are already billed will move too."
        </p>
      }
      if @choices is some(choices) {
        if choices.is_empty() {
          <p><a href="/settings">"Add a carrier in Settings first."</a></p>
        }
        <label>
          "Belongs to"
          <select name="choice" required>
            <option value="">"Choose…"</option>
            for carrier in choices { <option value={carrier.id}>{carrier.name}</option> }
            <option value={no_carrier}>"No carrier"</option>
          </select>
        </label>
      }
      <footer>
        <button type="button" on.click={on.close()}>"Cancel"</button>
        <button class="primary" disabled={@choices is none}>"Assign"</button>
      </footer>
    </form>
  </dialog.Dialog>
}
