// Returning a list, and what that would do to carriers.
import calls { Seen }
import extra/data_table
import widgets/dialog
import ../../share/wording { span_name }
import ../../src/carrier_changes { MovedNights, ReturnWarning }
import ../../src/reviews { ListVersion, Review }
import ./list_parts { Signed }
import ./night_parts { night_count }

pub view ReturnDialog(review: Review, seen: Seen<ListVersion>, on.returned, on.close) {
  live loaded = Server.reviews.return_warning(review.version.night, review.version.guard_id)

  // A waiting list bills nothing, so its Return needn't wait.
  live warning = if review.status is :accepted { @loaded } else { some(ReturnWarning {}) }
  live decision = calls.deciding_on(Text(@warning?.fingerprint else ""))

  <dialog.Dialog aria-label="Return this list" on.close={on.close()}>
    <form
      on.submit={
        await Server.reviews.send_back(seen, @decision.seen, form)
        await on.returned()
      }
    >
      <h2>"Return this list to " <Signed by={review.guard}/></h2>
      if review.status is :accepted {
        <p class="alert warning">
          "It has been accepted. Returning it takes its sightings off the bills."
        </p>
      }
      if @warning is some(warning) and not warning.rows.is_empty() {
        <MovedTable rows={warning.rows}/>
      }
      <label>"What needs correcting?" <textarea name="reason" required autofocus></textarea></label>
      <footer>
        <button type="button" on.click={on.close()}>"Cancel"</button>

        // The button comes with the rows, so that only a later change to them stops it.
        if @warning is none {
          <button type="button" disabled>"Checking the stays…"</button>
        } else {
          <button class="primary">"Return the list"</button>
        }
      </footer>
    </form>
  </dialog.Dialog>
}

view MovedTable(rows: List<MovedNights>) {
  live columns = [
    data_table.column("number", "Trailer", sortable: false, width: 140),
    data_table.column("first", "Dates", sortable: false, width: 220),
    data_table.column("count", "Nights", sortable: false, width: 70),
    data_table.column("from", "Carrier now", sortable: false, width: 190, cell_class: "wrap"),
    data_table.column("to", "Carrier afterward", sortable: false, width: 190, cell_class: "wrap"),
  ]
  live table = data_table.table(rows, row => "{row.number} {row.first}", @columns, is_paged: false)

  <strong>
    "It also changes the carrier of {night_count(rows.sum(row => row.count))} that would still be billed, in the {rows.size.with_noun("row", "rows")} below."
  </strong>
  <data_table.Table table={@table} label="Changes of carrier" class="moved">
    view cell(row, field) {
      match field {
        "number" => <span class="plate">{row.number}</span>
        "first" => "{span_name(row.first, row.last, with_year: true)}"
        else => "{@table.cell_text(row, field)}"
      }
    }
  </data_table.Table>
}
