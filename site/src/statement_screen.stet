// One carrier's stays in a month, to read, print or download.
import browser
import csv
import fields
import icons { Icon }
import time { Date, YearMonth }
import extra/data_table
import ../../share/wording { month_name, pesos, span_name }
import ../../src/bill { Charges }
import ../../src/billing { Row, Statement }
import ./billing_parts { charge_columns, ClosingStatus, MonthButtons, Totals }
import ./layout { Shell }

view StatementScreen(
  carrier_id: Text,
  edit month: YearMonth? = none,
) at "/billing/{carrier_id}" in Shell {
  live statement = await Server.billing.statement(carrier_id, @month)

  <title>"{@statement.carrier}, {month_name(@statement.period.month)}"</title>
  <header>
    <hgroup>
      <h1>{@statement.carrier}</h1>
      <p>
        "Statement for {month_name(@statement.period.month)} "
        <ClosingStatus period={@statement.period}/>
      </p>
    </hgroup>
    <button class="ghost" on.click={Files.download(spreadsheet(@statement))}>
      <Icon name={icons.download}/>"Download"
    </button>
    <button class="ghost wide-only" on.click={Window.print()}>
      <Icon name={icons.printer}/>"Print"
    </button>
    <MonthButtons period={@statement.period} on.pick={@month = value}/>
  </header>
  <Totals total={@statement.total} period={@statement.period} due={@statement.due}>
    <div><dt>"Adjustments"</dt><dd>{pesos(@statement.adjusted)}</dd></div>
  </Totals>
  <Lines lines={@statement.lines} label="Stays"/>
  if not @statement.adjustments.is_empty() {
    <section class="adjustments">
      <h2>"Adjustments"</h2>
      <p class="muted">
        "These charge or credit nights in earlier months, which changed after those were closed."
      </p>
      <Lines lines={@statement.adjustments} label="Adjustments" with_year={true}/>
    </section>
  }
  <p class="muted">
    "A night is witnessed if the trailer is on its accepted list. A night with no such list is inferred, and is only billed if the trailer is on the nearest accepted lists on both sides."
  </p>
}

const removed = "Removed"

// Removed rows can be alike in every way, so each goes by its place in the statement.
data TableRow { place: Int, number: Text?, first: Date, last: Date, charges: Charges }

TableRow is fields.Fields

fn table_rows(rows: [Row]) -> List<TableRow> {
  List.filled_by(rows.size, place => {
    Row { number, first, last, charges, .. } = rows[place]
    TableRow { place, number, first, last, charges }
  })
}

view Lines(lines: List<Row>, label: Str, with_year: Bool = false) {
  live columns = [data_table.column("number", "Trailer"), data_table.column("first", "Nights")]
    + charge_columns()
  live table = data_table.table(
    table_rows(lines),
    line => "{line.place}",
    @columns,
    default_sort: "first",
    is_paged: false,
  )

  <data_table.Table table={@table} label={label} empty="There were no stays in this month.">
    view cell(line, field) {
      match field {
        "number" => if line.number is some(number) {
          <a class="plate" href="/trailers/{number}">{number}</a>
        } else {
          <span class="muted">{removed}</span>
        }
        "first" => "{span_name(line.first, line.last, with_year: with_year)}"
        "charges.amount" => "{pesos(line.charges.amount)}"
        else => "{@table.cell_text(line, field)}"
      }
    }
  </data_table.Table>
}

// If there are adjustments, one more column marks them.
fn spreadsheet(statement: Statement) -> File {
  is_adjusted = not statement.adjustments.is_empty()
  var heading: List<Text> = [
    "Trailer", "First night", "Last night", "Witnessed", "Inferred", "Amount (MXN)",
  ]
  if is_adjusted { heading.push("Adjustment") }

  var sheet = csv.Writer.for_people(',', [:words])
  sheet.write_row(heading)
  for line in statement.lines {
    sheet.write_row(if is_adjusted { cells(line) + [""] } else { cells(line) })
  }

  for line in statement.adjustments {
    sheet.write_row(cells(line) + [if line.is_credit { "Credit" } else { "Charge" }])
  }

  File([sheet.take_text()], "{statement.carrier} {statement.period.month}.csv")
}

fn cells(line: Row) -> List<Text> {
  tally = line.charges.tally
  [
    line.number else removed,
    "{line.first}",
    "{line.last}",
    "{tally.witnessed}",
    "{tally.inferred}",
    "{line.charges.amount}",
  ]
}
