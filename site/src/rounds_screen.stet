// A guard's first screen: the latest night, any lists that have come back, and the nights before.
import icons { Icon }
import locale
import ../../src/rounds { Round }
import ./layout { Shell }
import ./list_parts { StatusBadge, trailer_count }
import ./night_parts { night_name }

const usual_night_count = 7

view RoundsScreen(edit all: Bool = false) at "/rounds" in Shell {
  live nights = await Server.rounds.mine()

  <title>"My lists"</title>
  <h1>"My lists"</h1>
  for round in @nights if round.status == :returned {
    <div class="alert danger">
      <Icon name={icons.undo_2}/>
      <div>
        <p><strong>"Your list for {night_name(round.night)} came back. "</strong> {round.note}</p>
        <a href="/rounds/{round.night}">"Correct it"</a>
      </div>
    </div>
  }
  if @nights.first() is some(latest) { <LatestNight round={latest}/> }
  <section>
    <h2>"Earlier nights"</h2>
    <ul class="list rounds">
      for i, round in @nights if i > 0 and (@all or i <= usual_night_count) {
        <li>
          <a href="/rounds/{round.night}">{night_name(round.night)}</a>
          <RoundState round={round}/>
        </li>
      }
    </ul>
    if not @all {
      <button class="ghost" on.click={@all = true}>"Show the whole month"</button>
    }
  </section>
}

view LatestNight(round: Round) {
  <div class="card stack dark latest-night">
    <hgroup>
      <p>"The night of"</p>
      <h2>{locale.date(round.night, :full)}</h2>
    </hgroup>
    <RoundState round={round}/>
    <a class="button primary" href="/rounds/{round.night}">
      if round.status is none {
        <Icon name={icons.footprints}/> "Start the walk"
      } else {
        "Open my list"
      }
    </a>
    <small class="muted">"The next night begins at 6 pm."</small>
  </div>
}

view RoundState(round: Round) {
  <span class="row round-state">
    if round.status is some(status) {
      <span class="muted">"{trailer_count(round.trailer_count)} "</span>
      <StatusBadge status={status}/>
    } else if round.is_walked {
      <span class="muted">"Walked by another guard"</span>
    } else {
      <span class="status warning">"No accepted list"</span>
    }
  </span>
}
