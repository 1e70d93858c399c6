// Links to what's waiting for the manager.
import icons { Icon }
import ../../share/wording { month_name }
import ../../src/to_do
import ./night_parts { stay_count }

pub view Reminders() {
  live counts = Server.to_do.counts()

  waiting = @counts else return

  <div class="row reminders">
    if waiting.needs_price {
      <a href="/settings"><Icon name={icons.coins}/>"Set the price of a night"</a>
    }
    if waiting.lists > 0 {
      <a href="/lists">
        <Icon name={icons.clipboard_check}/>"Review {waiting.lists.with_noun("list", "lists")}"
      </a>
    }
    if waiting.typos > 0 {
      <a href="/typos">
        <Icon name={icons.spell_check}/>"Decide on {waiting.typos.with_noun("typo", "typos")}"
      </a>
    }
    if waiting.unassigned > 0 {
      <a href="/trailers?unassigned=true">
        <Icon name={icons.truck}/>"Assign {stay_count(waiting.unassigned)}"
      </a>
    }
    if waiting.ready_month is some(month) {
      <a href="/billing?month={month}">
        <Icon name={icons.lock}/>"{month_name(month)} is ready to close"
      </a>
    }
  </div>
}
