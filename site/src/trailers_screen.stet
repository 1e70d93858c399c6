// A carrier's trailers, or for the manager every stay, which they give to their carriers here.
import calls { Seen }
import locale
import extra/data_table { DataTable, FilterOption }
import ../../src/account
import ../../src/ownership { OwnedStay }
import ../../src/spans { Span }
import ../../src/trailers { Proposal, Trailer }
import ./assign_dialog { AssignDialog }
import ./layout { Shell }
import ./night_parts { stay_count, Whereabouts }
import ./trailer_search

view TrailersScreen(edit unassigned: Bool = false) at "/trailers" in Shell {
  live me = await Server.account.me()
  live all = await Server.trailers.list()
  live is_manager = @me.role is :manager
  var ticked: List<Trailer> = []
  live shown =
    holding(@ticked, @all.filter(trailer => not @unassigned or trailer.carrier_id is none))
  live columns = [
    trailer_search.column("row.number", "Trailer"),
    data_table.column("row.carrier", "Carrier", filter: @is_manager, hidden: not @is_manager),
    data_table.column("row.suggested", "Suggested", hidden: not @is_manager, searchable: false),
    data_table.column("row.is_in_yard", "Where", options: places),
    data_table.column("row.first_seen", "First seen", hidden: not @is_manager),
    data_table.column("row.last_seen", "Last seen"),
  ]
  live search = trailer_search.over(
    @shown,
    it => [it.number],
    it => [it.carrier, "{it.first_seen}", "{it.last_seen}"],
    @columns,
  )
  live table = data_table.table(
    @search.rows,
    it => id_of(it.row),
    @columns,
    @search.query,
    default_sort: "-row.last_seen",
    selectable: @is_manager,
    on.query: @search.show(value),
  )
  var picked: List<Trailer> = []

  task hold_ticked {
    restart on @table.selected

    @ticked = @table.rows_when_selected().map(it => it.row)
  }

  fn confirm_suggestions() {
    proposals = @ticked.map(it => Proposal { stay: stay_of(it), suggested_id: it.suggested_id })

    // allow(unchecked-edit): no refresh changes a ticked row.
    await Server.trailers.confirm(Seen.of(proposals)) catch e {
      if e.code == "changed_elsewhere" { @table.clear_selection() }
      fail e
    }

    @table.clear_selection()
  }

  <title>"Trailers"</title>
  <hgroup>
    <h1>"Trailers"</h1>
    if @is_manager {
      <p>"A carrier sees a stay, and is billed for it, once you assign it to them."</p>
    }
  </hgroup>
  <DataTable
    table={@table}
    label="All trailers"
    empty={
      if @unassigned { "Every stay has a carrier." } else { "No trailers have been seen yet." }
    }
  >
    view filters() {
      if @is_manager {
        <label><input type="checkbox" checked={edit @unassigned}/> "Only unassigned"</label>
      }
    }
    view buttons() {
      if @is_manager {
        count = @table.selected.size
        suggested_count = @ticked.count(trailer => trailer.suggested_id is not none)
        <button disabled={suggested_count == 0} on.click={await confirm_suggestions()}>
          if suggested_count == 0 {
            "Confirm suggestions"
          } else {
            "Confirm {suggested_count.with_noun("suggestion", "suggestions")}"
          }
        </button>
        <button
          class="primary"
          disabled={count == 0}
          on.click={@picked = @table.rows_when_selected().map(it => it.row)}
        >
          if count == 0 { "Tick stays to assign" } else { "Assign {stay_count(count)}…" }
        </button>
      }
    }
    view cell(found, field) {
      trailer = found.row
      match field {
        "row.number" => <a class="plate" href="/trailers/{trailer.number}">{trailer.number}</a>
        "row.carrier" => <span class.warning={trailer.carrier_id is none}>{trailer.carrier}</span>
        "row.suggested" => "{trailer.suggested}"
        "row.is_in_yard" => <Whereabouts trailer={trailer}/>
        "row.first_seen" => "{locale.date(trailer.first_seen)}"
        else => "{locale.date(trailer.last_seen)}"
      }
    }
  </DataTable>
  if not @picked.is_empty() {
    <AssignDialog
      picked={@picked.map(stay_of)}
      on.close={
        @picked = []
        @table.clear_selection()
      }
    />
  }
}

fn id_of(trailer: Trailer) -> Text { "{trailer.number} {trailer.first_seen}" }

// Ticked rows stay as they were. The table would drop one that has changed from its selection, and
// the press would then go through for the rest.
fn holding(ticked: [Trailer], current: [Trailer]) -> List<Trailer> {
  var rows = Map<Text, Trailer>()
  for trailer in current { rows[id_of(trailer)] = trailer }
  for trailer in ticked { rows[id_of(trailer)] = trailer }
  rows.values()
}

fn stay_of(trailer: Trailer) -> OwnedStay {
  span = Span { number: trailer.number, first: trailer.first_seen, last: trailer.last_seen }
  OwnedStay { span, carrier_id: trailer.carrier_id }
}

const places: List<FilterOption> = [
  FilterOption { value: "true", label: "In the yard" },
  FilterOption { value: "false", label: "Gone" },
]
