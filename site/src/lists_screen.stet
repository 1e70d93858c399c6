// The lists that are waiting for the manager, and all the earlier ones.
import icons { Icon }
import locale
import extra/data_table { DataTable, FilterOption }
import ../../src/night_list { Status }
import ../../src/reviews { ListSummary }
import ./layout { Shell }
import ./list_parts { StatusBadge, trailer_count }
import ./night_parts { night_name }

view ListsScreen() at "/lists" in Shell {
  live lists = await Server.reviews.all()
  live waiting = @lists.filter(list => list.status == :waiting)

  <title>"Lists"</title>
  <hgroup>
    <h1>"Lists"</h1>
    <p>"A guard's list counts for nothing until you accept it."</p>
  </hgroup>
  if @waiting.is_empty() {
    <p class="alert success"><Icon name={icons.check}/>"No list is waiting for you."</p>
  } else {
    <ul class="tiles">
      for list in @waiting key (list.night, list.guard_id) { <WaitingList list={list}/> }
    </ul>
  }
  <section>
    <h2>"Every list"</h2>
    <ListTable lists={@lists}/>
  </section>
}

view WaitingList(list: ListSummary) {
  <li class="card row">
    <hgroup>
      <h3>{night_name(list.night)}</h3>
      <p>"{trailer_count(list.trailer_count)}, from {list.guard}"</p>
    </hgroup>
    <a
      class="button primary end"
      href="/lists/{list.night}/{list.guard_id}"
      aria-label="Review {list.guard}'s list for {night_name(list.night)}"
    >
      "Review"
    </a>
  </li>
}

view ListTable(lists: List<ListSummary>) {
  live statuses = Status.all.map(status => FilterOption { value: status.name, label: status.title })
  live columns = [
    data_table.column("night", "Night"),
    data_table.column("guard", "Guard", filter: true),
    data_table.column("status", "Status", options: @statuses),
    data_table.column("trailer_count", "Trailers"),
  ]
  live table = data_table.table(
    lists,
    list => "{list.night} {list.guard_id}",
    @columns,
    default_sort: "-night",
  )

  <DataTable table={@table} label="Lists" empty="No guard has handed in a list yet.">
    view cell(list, field) {
      match field {
        "night" => <a class="row-link" href="/lists/{list.night}/{list.guard_id}">
          {locale.date(list.night)}
        </a>
        "status" => <StatusBadge status={list.status}/>
        else => "{@table.cell_text(list, field)}"
      }
    }
  </DataTable>
}
