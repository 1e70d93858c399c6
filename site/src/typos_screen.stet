// Suspected typos, each with the three walks that raised it, and the decisions made so far.
import icons { Icon }
import locale
import extra/data_table { DataTable }
import widgets/dialog
import widgets/toasts
import ../../src/night_list { Verdict }
import ../../src/suspects { Suspect }
import ../../src/typos { Candidate, Decision, Question }
import ./layout { Shell }
import ./night_parts { night_name }
import ./trailer_search

view TyposScreen() at "/typos" in Shell {
  live questions = await Server.typos.questions()
  live decisions = await Server.typos.decisions()

  <title>"Suspected typos"</title>
  <hgroup>
    <h1>"Suspected typos"</h1>
    <p>
      "A trailer vanished for one night, while a nearly identical number appeared. Until you decide, both are billed as they were written."
    </p>
  </hgroup>
  if @questions.is_empty() {
    <p class="alert success"><Icon name={icons.check}/>"There's nothing to decide."</p>
  } else {
    <ul class="tiles questions">
      for question in @questions key id_of(question.suspect) { <QuestionCard question={question}/> }
    </ul>
  }
  <section>
    <h2>"Decided"</h2>
    <DecisionTable decisions={@decisions}/>
  </section>
}

fn id_of(suspect: Suspect) -> Text { "{suspect.night} {suspect.missing} {suspect.written}" }

fn outcome(suspect: Suspect, verdict: Verdict) -> Text {
  match verdict {
    :merged => "{suspect.written} counts as {suspect.missing}"
    :kept_apart => "{suspect.written} isn't {suspect.missing}"
  }
}

view QuestionCard(question: Question) {
  live suspect = question.suspect

  fn decide(verdict: Verdict) {
    news = "{outcome(@suspect, verdict)}."
    await Server.typos.decide(@suspect, verdict)
    toasts.show(news, kind: :success)
  }

  // The next card slides under the pointer, so one click too many mustn't merge it.
  fn merge() {
    detail = "The night of {night_name(@suspect.night)} will be billed as a witnessed night of {@suspect.missing}."
    if await dialog.confirm(
      "Count {@suspect.written} as {@suspect.missing}?",
      detail: detail,
      accept: "Merge",
    ) {
      await decide(:merged)
    }
  }

  <li class="card stack">
    <h2>"Was {@suspect.written} really {@suspect.missing}?"</h2>
    <ol class="three-walks">
      <li>
        <small>{night_name(question.previous_night)}</small>
        <span class="plate">{@suspect.missing}</span>
      </li>
      <li class="odd-one">
        <small>{night_name(@suspect.night)}</small>
        <Difference written={@suspect.written} expected={@suspect.missing}/>
      </li>
      <li>
        <small>{night_name(question.next_night)}</small>
        <span class="plate">{@suspect.missing}</span>
      </li>
    </ol>
    <div>
      <Background candidate={question.missing}/>
      <Background candidate={question.written}/>
    </div>
    if question.written.is_on_next_walk {
      <p class="alert warning">"The next walk saw both numbers, so there may be two trailers."</p>
    }
    <div class="row verdicts">
      <button class="primary" on.click={await merge()}>"Merge into {@suspect.missing}"</button>
      <button on.click={await decide(:kept_apart)}>"Keep {@suspect.written} apart"</button>
    </div>
  </li>
}

// A number, with what lies between its matching start and end highlighted.
view Difference(written: Str, expected: Str) {
  (start, end) = differing_part(written, expected)

  <span class="plate">{written[..start]} <mark>{written[start..end]}</mark> {written[end..]}</span>
}

fn differing_part(written: [u8], expected: [u8]) -> (Int, Int) {
  shorter = min(written.size, expected.size)
  var head = 0, tail = 0
  while head < shorter and written[head] == expected[head] { head += 1 }
  while head + tail < shorter
      and written[written.size - 1 - tail] == expected[expected.size - 1 - tail] {
    tail += 1
  }

  (head, written.size - tail)
}

view Background(candidate: Candidate) {
  <p class="background">
    <span class="plate">{candidate.number}</span>
    <span class="muted">
      " · seen on {candidate.sighting_count.with_noun("night", "nights")} · {candidate.carriers.join(", then ")}"
    </span>
  </p>
}

view DecisionTable(decisions: List<Decision>) {
  live columns = [
    data_table.column("row.suspect.night", "Night"),
    trailer_search.column("row.suspect.written", "Decision"),
    data_table.column("row.manager", "By"),
    data_table.column("row.at", "When"),
    data_table.actions_column("Undo", width: 80),
  ]
  live search = trailer_search.over(
    decisions,
    it => [it.suspect.written, it.suspect.missing],
    it => ["{it.suspect.night}", it.manager],
    @columns,
  )
  live table = data_table.table(
    @search.rows,
    it => "{id_of(it.row.suspect)} {it.row.at}",
    @columns,
    @search.query,
    on.query: @search.show(value),
  )

  <DataTable table={@table} label="Decisions" empty="No typo has been decided yet.">
    view cell(found, field) {
      decision = found.row
      match field {
        "row.suspect.written" => <span class="outcome">
          {outcome(decision.suspect, decision.verdict)}
        </span>
        "row.suspect.night" => "{locale.date(decision.suspect.night)}"
        "row.at" => "{locale.date_time(decision.at)}"
        "actions" => <UndoButton decision={decision}/>
        else => "{@table.cell_text(found, field)}"
      }
    }
  </DataTable>
}

view UndoButton(decision: Decision) {
  <button
    class="ghost small"
    aria-label="Undo: {outcome(decision.suspect, decision.verdict)}"
    on.click={await Server.typos.undo(decision)}
  >
    "Undo"
  </button>
}
