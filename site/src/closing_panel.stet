// Closing a month, or what's in the way of it.
import calls { Seen }
import icons { Icon }
import time { YearMonth }
import widgets/dialog
import widgets/toasts
import ../../share/wording { month_name, pesos }
import ../../src/billing { Figures }
import ../../src/closing { Obstacle }

pub view ClosingPanel(figures: Figures) {
  live obstacles = Server.closing.obstacles(figures.month)

  fn close(shown: Figures) {
    name = month_name(shown.month)
    detail = "The carriers owe {pesos(shown.owed)}, and {pesos(shown.unassigned)} is unassigned. The statements will be mailed to the carriers. A closed month can't be reopened, and later changes to it become adjustments."
    if await dialog.confirm("Close {name}?", detail: detail, accept: "Close the month") {
      // allow(unchecked-edit): `shown` is what the confirmation opened with, and no refresh changes it.
      await Server.closing.close(Seen.of(shown))
      toasts.show("{name} has been closed.", kind: :success)
    }
  }

  in_the_way = @obstacles else return

  if in_the_way.is_empty() {
    <div class="row">
      <button class="primary" on.click={await close(figures)}>
        <Icon name={icons.lock}/>"Close {month_name(figures.month)}…"
      </button>
    </div>
  } else {
    <div class="obstacles">
      <p>"Before it can be closed:"</p>
      <ul>
        for i, obstacle in in_the_way key i {
          <li><Remedy obstacle={obstacle} month={figures.month}/></li>
        }
      </ul>
    </div>
  }
}

view Remedy(obstacle: Obstacle, month: YearMonth) {
  match obstacle {
    :already_closed => "It's already closed."
    :out_of_turn(next) => {
      <a href="/billing?month={next}">"Close {month_name(next)}"</a>
      if next < month {
        " first. Months close in order."
      } else {
        ", which has the earliest accepted list. The months before it then count as closed."
      }
    }
    :no_price => { <a href="/settings">"Set the first price"</a> "." }
    :no_later_walk => "A list has to be accepted for a night in a later month."
    :waiting_lists(count) => {
      <a href="/lists">"Review {count.with_noun("waiting list", "waiting lists")}"</a>
      " from this month or before."
    }
    :open_typos(count) => {
      <a href="/typos">"Decide on {count.with_noun("typo", "typos")}"</a>
      " from this month or before."
    }
  }
}
