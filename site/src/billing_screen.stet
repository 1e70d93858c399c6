// What every carrier owes for a month.
import time { YearMonth }
import extra/data_table
import ../../share/wording { month_name, pesos }
import ../../src/billing { Overview }
import ./billing_parts { charge_columns, ClosingStatus, MonthButtons, Totals }
import ./closing_panel { ClosingPanel }
import ./layout { Shell }
import ./reminders { Reminders }

view BillingScreen(edit month: YearMonth? = none) at "/billing" in Shell {
  live overview = await Server.billing.overview(@month)

  <title>"Billing"</title>
  <header>
    <hgroup>
      <h1>"Billing"</h1>
      <p>"{month_name(@overview.period.month)} " <ClosingStatus period={@overview.period}/></p>
    </hgroup>
    <MonthButtons period={@overview.period} on.pick={@month = value}/>
  </header>
  <Reminders/>
  <Totals total={@overview.total} period={@overview.period}/>
  if @overview.period.closed_on is none { <ClosingPanel figures={@overview.figures}/> }
  <Balances overview={@overview}/>
}

view Balances(overview: Overview) {
  live columns = [data_table.column("carrier", "Carrier")] + charge_columns("This month") + [
    data_table.column("adjusted", "Adjustments", searchable: false),
    data_table.column("due", "Amount due", searchable: false),
  ]
  live table =
    data_table.table(overview.balances, it => it.carrier_id else "none", @columns, is_paged: false)

  <data_table.Table table={@table} label="Carriers" empty="There are no carriers yet.">
    view cell(balance, field) {
      if field == "carrier" and balance.carrier_id is some(id) {
        <a href="/billing/{id}?month={overview.period.month}">{balance.carrier}</a>
      } else if field == "charges.amount" {
        {pesos(balance.charges.amount)}
      } else if field is "adjusted" | "due" {
        if balance.carrier_id is not none {
          {pesos(if field == "due" { balance.due } else { balance.adjusted })}
        }
      } else {
        {@table.cell_text(balance, field)}
      }
    }
  </data_table.Table>
}
