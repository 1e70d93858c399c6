// A table whose middle column is a strip of nights.
import locale
import extra/data_table
import ../../src/yard { Chart, ChartNight, ChartRow, Mark }
import ./night_parts { night_name }
import ./trailer_search

pub view NightChart(chart: Chart, is_manager: Bool) {
  live columns = [
    trailer_search.column("row.number", "Trailer"),
    data_table.column(
      "row.carrier",
      "Carrier",
      filter: is_manager,
      hidden: not is_manager,
      width: 170,
    ),
    data_table.column("strip", "Nights", cell_class: "strip-cell", has_data: false),
    data_table.column(
      "row.tally.witnessed",
      "Witnessed",
      cell_class: "tally-cell",
      searchable: false,
    ),
    data_table.column(
      "row.tally.inferred",
      "Inferred",
      cell_class: "tally-cell",
      searchable: false,
    ),
  ]
  live search = trailer_search.over(chart.rows, row => [row.number], row => [row.carrier], @columns)
  live table = data_table.table(
    @search.rows,
    it => "{it.row.number} {it.row.carrier_id else ""}",
    @columns,
    @search.query,
    on.query: @search.show(value),
  )
  live names = chart.nights.map(it => night_name(it.night))

  <data_table.Toolbar table={@table}/>
  <Legend has_typos={is_manager}/>
  <div class="ruler"><Calendar nights={chart.nights}/></div>
  <data_table.Table
    table={@table}
    label="Nights by trailer"
    class="chart"
    empty="No nights are billed in these four weeks."
  >
    view header(index, column) {
      if column.field == "strip" {
        <th scope="col" class="strip-cell" aria-label="Nights">
          <Calendar nights={chart.nights}/>
        </th>
      } else {
        <data_table.Header table={@table} index={index} column={column}/>
      }
    }
    view cell(found, field) {
      row = found.row
      match field {
        "row.number" => <a class="plate" href="/trailers/{row.number}">{row.number}</a>
        "strip" => <Strip row={row} nights={chart.nights} names={@names}/>
        else => "{@table.cell_text(found, field)}"
      }
    }
  </data_table.Table>
  <data_table.Footer table={@table}/>
}

view Calendar(nights: [ChartNight]) {
  <div class="strip calendar">
    for it in nights {
      state = if it.is_walked { "Walked" } else { "No accepted list" }
      <span class.unwalked={not it.is_walked} data-tip="{night_name(it.night)}: {state}">
        <small>{locale.date(it.night, :short_weekday).first_bytes(1)}</small>
        <b>"{it.night.day}"</b>
      </span>
    }
  </div>
}

view Strip(row: ChartRow, nights: [ChartNight], names: [Text]) {
  <div
    class="strip"
    role="img"
    aria-label="{row.tally.witnessed} witnessed, {row.tally.inferred} inferred"
  >
    for i, mark in row.marks key i {
      night = nights.get(i)?.night else continue
      <span
        class="mark {mark.name}"
        class.questioned={row.questioned.has(night)}
        data-tip="{names[i]}: {mark.meaning}"
      ></span>
    }
  </div>
}

view Legend(has_typos: Bool) {
  <ul class="legend">
    for mark in Mark.all key mark {
      <li><span class="mark {mark.name}"></span>{mark.meaning}</li>
    }
    if has_typos {
      <li><span class="mark questioned"></span>"Suspected typo"</li>
    }
    <li><b class="unwalked">"12"</b>"No accepted list"</li>
  </ul>
}
