// Every trailer that the user may see. The manager gives them to their carriers here.
import locale
import extra/data_table { DataTable, FilterOption }
import ../../src/account
import ../../src/trailers { Trailer }
import ./assign_dialog { AssignDialog }
import ./layout { Shell }
import ./list_parts { trailer_count }

view TrailersScreen(edit unassigned: Bool = false) at "/trailers" in Shell {
  live me = await Server.account.me()
  live all = await Server.trailers.list()
  live is_manager = @me.role is :manager
  live shown = @all.filter(trailer => not @unassigned or trailer.carrier_id is none)
  live columns = [
    data_table.column("number", "Trailer"),
    data_table.column("carrier", "Carrier", filter: @is_manager, hidden: not @is_manager),
    data_table.column("is_in_yard", "Where", options: places),
    data_table.column("last_seen", "Last seen"),
  ]
  live table = data_table.table(
    @shown,
    trailer => trailer.number,
    @columns,
    default_sort: "-last_seen",
    selectable: @is_manager,
  )
  var picked: List<Trailer> = []

  <title>"Trailers"</title>
  <hgroup>
    <h1>"Trailers"</h1>
    if @is_manager {
      <p>"A carrier sees a trailer, and is billed for it, once you assign it to them."</p>
    }
  </hgroup>
  <DataTable
    table={@table}
    label="All trailers"
    empty={
      if @unassigned { "Every trailer has a carrier." } else { "No trailers have been seen yet." }
    }
  >
    view filters() {
      if @is_manager {
        <label><input type="checkbox" checked={edit @unassigned}/> "Only unassigned"</label>
      }
    }
    view buttons() {
      if @is_manager {
        count = @table.selected.size
        <button
          class="primary"
          disabled={count == 0}
          on.click={@picked = @table.rows_when_selected()}
        >
          if count == 0 { "Tick trailers to assign" } else { "Assign {trailer_count(count)}…" }
        </button>
      }
    }
    view cell(trailer, field) {
      match field {
        "number" => <a class="plate" href="/trailers/{trailer.number}">{trailer.number}</a>
        "carrier" => <span class.warning={trailer.carrier_id is none}>{trailer.carrier}</span>
        "is_in_yard" => <Whereabouts trailer={trailer}/>
        else => "{locale.date(trailer.last_seen)}"
      }
    }
  </DataTable>
  if not @picked.is_empty() {
    <AssignDialog
      picked={@picked}
      on.close={
        @picked = []
        @table.clear_selection()
      }
    />
  }
}

const places: List<FilterOption> = [
  FilterOption { value: "true", label: "In the yard" },
  FilterOption { value: "false", label: "Gone" },
]

pub view Whereabouts(trailer: Trailer) {
  if trailer.is_in_yard {
    <span class="badge success">"In the yard"</span>
  } else {
    <span class="badge">"Gone"</span>
  }
}
