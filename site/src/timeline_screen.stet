// One trailer's stays, and why each night is billed.
import locale
import time { Date }
import ../../share/wording { span_name }
import ../../src/account
import ../../src/ownership { OwnedStay }
import ../../src/spans { Span }
import ../../src/timeline { StayStory, Stretch }
import ./assign_dialog { AssignDialog }
import ./layout { Shell }
import ./night_parts { night_count, night_name, TallyStats, total_of, Whereabouts }

view TimelineScreen(number: Text) at "/trailers/{number}" in Shell {
  live me = await Server.account.me()
  live found = await Server.timeline.of_trailer(number)
  var picked: List<OwnedStay> = []

  fn pick(stay: StayStory) {
    span = Span { number, first: stay.first, last: stay.last }
    @picked = [OwnedStay { span, carrier_id: stay.carrier_id }]
  }

  <title>{number}</title>
  <header>
    <hgroup>
      <h1 class="plate">{number}</h1>
      <p>"{@found.trailer.carrier} " <Whereabouts trailer={@found.trailer}/></p>
    </hgroup>
  </header>
  <dl class="stats">
    <div><dt>"Stays"</dt><dd>"{@found.stays.size}"</dd></div>
    <TallyStats tally={total_of(@found.stays.map(stay => stay.tally))}/>
  </dl>
  for stay in @found.stays {
    <StayCard stay={stay} is_manager={@me.role is :manager} on.pick={pick(stay)}/>
  }
  if not @picked.is_empty() { <AssignDialog picked={@picked} on.close={@picked = []}/> }
}

view StayCard(stay: StayStory, is_manager: Bool, on.pick) {
  live name = span_name(stay.first, stay.last, with_year: true)

  <article class="card stack stay">
    <div class="row">
      <h2>{@name}</h2>
      if is_manager {
        <span class="owner" class.warning={stay.carrier_id is none}>{stay.carrier}</span>
        <button class="small" aria-label="Assign the stay of {@name}" on.click={on.pick()}>
          "Assign…"
        </button>
      }
      <strong class="end">{night_count(stay.tally.witnessed + stay.tally.inferred)}</strong>
    </div>
    <div class="days" aria-hidden="true">
      for stretch in stay.stretches {
        for night in stretch.first.through(stretch.last) key night {
          <div><span class="mark {stretch.basis.name}"></span><small>"{night.day}"</small></div>
        }
      }
    </div>
    <ol class="list">
      for stretch in stay.stretches {
        <li>
          <strong>{span_name(stretch.first, stretch.last)}</strong>
          <p>{explanation(stretch)}</p>
        </li>
      }
    </ol>
    <p class="muted ending">
      if stay.gone_by is some(night) {
        "It wasn't on the next walk, on {night_name(night)}, so the stay ends at its last sighting."
      } else {
        "It was here on the latest walk. Later nights are only billed if the next walk sees it too."
      }
    </p>
  </article>
}

fn explanation(stretch: Stretch) -> Text {
  match stretch.basis {
    :witnessed => "Witnessed. A guard saw it, and the manager accepted the list."
    :corrected =>
      "Witnessed. The guard wrote a nearly identical number, which the manager ruled a typo."
    :inferred => "Inferred. There's no accepted list, but it was seen on {beside(stretch.first, -1)} and on {beside(stretch.last, 1)}."
  }
}

fn beside(night: Date, step: Int) -> Text {
  locale.date(night.plus_days(step) else panic("a walk was made then"), :month_and_day)
}
