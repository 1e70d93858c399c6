// How nights and stays are named and counted, on every screen that shows them.
import icons { Icon }
import locale
import time { Date }
import ../../src/stays { Tally }
import ../../src/trailers { Trailer }

// As in "Sun, Feb 28".
pub fn night_name(night: Date) -> Text {
  "{locale.date(night, :short_weekday)}, {locale.date(night, :month_and_day)}"
}

pub fn night_count(count: Int) -> Text { count.with_noun("night", "nights") }

pub fn stay_count(count: Int) -> Text { count.with_noun("stay", "stays") }

pub view Whereabouts(trailer: Trailer) {
  if trailer.is_in_yard {
    <span class="badge success">"In the yard"</span>
  } else {
    <span class="badge">"Gone"</span>
  }
}

// Two figures for a list of stats.
pub view TallyStats(tally: Tally) {
  <div>
    <dt><span class="mark witnessed"></span>"Witnessed nights"</dt>
    <dd>{locale.number(tally.witnessed)}</dd>
  </div>
  <div>
    <dt><span class="mark inferred"></span>"Inferred nights"</dt>
    <dd>{locale.number(tally.inferred)}</dd>
  </div>
}

pub fn total_of(tallies: [Tally]) -> Tally {
  Tally { witnessed: tallies.sum(it => it.witnessed), inferred: tallies.sum(it => it.inferred) }
}

// Buttons for moving to the period before or after the one that's shown.
pub view Arrows(period: Str, has_earlier: Bool = true, has_later: Bool, on.earlier, on.later) {
  <div class="row">
    <button
      class="icon"
      aria-label="Previous {period}"
      disabled={not has_earlier}
      on.click={on.earlier()}
    >
      <Icon name={icons.chevron_left}/>
    </button>
    <button class="icon" aria-label="Next {period}" disabled={not has_later} on.click={on.later()}>
      <Icon name={icons.chevron_right}/>
    </button>
  </div>
}
