// What the billing screen and a statement share.
import locale
import time { YearMonth }
import extra/data_table { Column }
import ../../share/wording { pesos }
import ../../src/bill { Charges }
import ../../src/billing { Period }
import ../../src/tariff { Pesos }
import ./night_parts { Arrows, night_count }

pub view MonthButtons(period: Period, on.pick: YearMonth?) {
  <Arrows
    period="month"
    has_later={not period.is_latest}
    on.earlier={on.pick(period.month.plus_months(-1))}
    on.later={on.pick(period.month.plus_months(1))}
  />
}

// `due` comes before the figures of the month's own nights, and `children` are more after them.
pub view Totals(total: Charges, period: Period, due: Pesos? = none, children: view() = view() {}) {
  <dl class="stats amounts">
    if due is some(amount) { <div><dt>"Amount due"</dt><dd>{pesos(amount)}</dd></div> }
    <div>
      <dt>"This month's total"</dt>
      <dd>{pesos(total.amount)}</dd>
      <dd>{night_count(total.tally.witnessed + total.tally.inferred)}</dd>
    </div>
    <div>
      <dt><span class="mark witnessed"></span>"Witnessed"</dt>
      <dd>{pesos(total.witnessed_amount)}</dd>
      <dd>{night_count(total.tally.witnessed)}</dd>
    </div>
    <div>
      <dt><span class="mark inferred"></span>"Inferred"</dt>
      <dd>{pesos(total.inferred_amount)}</dd>
      <dd>{night_count(total.tally.inferred)}</dd>
    </div>
    children()
  </dl>
  if not period.has_price {
    <p class="alert warning">
      "The yard hasn't set its price yet, so these nights have no amounts."
    </p>
  }
  if period.awaits_a_walk {
    <p class="alert">"This month is still open. Its last nights await the next accepted list."</p>
  }
}

pub view ClosingStatus(period: Period) {
  if period.closed_on is some(date) {
    <span class="badge success">"Closed on {locale.date(date)}"</span>
  } else {
    <span class="badge">"Not closed yet"</span>
  }
}

// For rows that have a field `charges`.
pub fn charge_columns(amount_label: Str = "Amount") -> List<Column> {
  [
    data_table.column("charges.tally.witnessed", "Witnessed", searchable: false),
    data_table.column("charges.tally.inferred", "Inferred", searchable: false),
    data_table.column("charges.amount", amount_label, searchable: false),
  ]
}
