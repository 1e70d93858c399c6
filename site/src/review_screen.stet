// One list, beside the walk before it, for the manager to accept or return.
import calls
import router
import time { Date }
import widgets/toasts
import ../../src/reviews { Comparison, Review }
import ./layout { Shell }
import ./list_parts { History, Plates, Signed, StatusBadge }
import ./night_parts { night_name }
import ./return_dialog { ReturnDialog }

view ReviewScreen(night: Date, guard_id: Text) at "/lists/{night}/{guard_id}" in Shell {
  live review = await Server.reviews.one(night, guard_id)

  <title>"{@review.guard.name}'s list for {night_name(night)}"</title>
  <header>
    <hgroup>
      <h1>"Night of {night_name(night)}"</h1>
      <p>"List from " <Signed by={@review.guard}/> " " <StatusBadge status={@review.status}/></p>
    </hgroup>
    <Decision review={@review}/>
  </header>
  <Remarks review={@review}/>
  <Effect review={@review}/>
  <Changes comparison={@review.comparison}/>
  <History lines={@review.history}/>
}

view Decision(review: Review) {
  live decision = calls.deciding_on(review.version)
  var is_returning = false

  fn finish(news: Str) {
    toasts.show(news, kind: :success)
    router.push("/lists")
  }

  if review.status is :waiting | :accepted {
    <button on.click={@is_returning = true}>"Return…"</button>
  }
  if review.may_accept {
    <button
      class="primary"
      on.click={
        await Server.reviews.accept(@decision.seen)
        finish("The list has been accepted.")
      }
    >
      "Accept"
    </button>
  }
  if @is_returning {
    <ReturnDialog
      review={review}
      seen={@decision.seen}
      on.returned={finish("The list has been returned.")}
      on.close={@is_returning = false}
    />
  }
}

view Remarks(review: Review) {
  if review.is_in_closed_month {
    <p class="alert warning">
      "This night is in a closed month, whose statements stay as they are. Any change to what's billed becomes an adjustment in the first month that isn't closed."
    </p>
  }
  if review.history.last() is some(latest) and not latest.note.is_blank() {
    <p class="alert"><Signed by={latest.by}/>" says: {latest.note}"</p>
  }
  for merge in review.merges key merge.written {
    <p class="alert">
      "The guard wrote {merge.written}, which has been merged into {merge.missing}."
    </p>
  }
  if review.status is not :waiting { return }
  if not review.may_accept {
    <p class="alert">"You handed this list in, so another manager has to accept it."</p>
  }
  for swap in review.comparison.swaps key (swap.missing, swap.written) {
    <p class="alert warning">
      "{swap.missing} has gone, and {swap.written} has arrived. If {swap.missing} is back on the next walk, that's flagged as a suspected typo."
    </p>
  }
}

fn signed(change: Int) -> Text {
  if change > 0 { "+{change}" } else { "{change}" }
}

view Effect(review: Review) {
  live caption = if review.status is :accepted {
    "because it's accepted"
  } else {
    "if it's accepted"
  }

  <dl class="stats">
    <div>
      <dt>"Trailers seen"</dt>
      <dd>"{review.comparison.arrived.size + review.comparison.stayed.size}"</dd>
    </div>
    <div>
      <dt>"Witnessed nights"</dt>
      <dd>{signed(review.version.effect.witnessed)}</dd>
      <dd>{@caption}</dd>
    </div>
    <div>
      <dt>"Inferred nights"</dt>
      <dd>{signed(review.version.effect.inferred)}</dd>
      <dd>{@caption}</dd>
    </div>
  </dl>
}

view Changes(comparison: Comparison) {
  <section>
    if comparison.previous_night is some(previous) {
      <h2>"Since the walk of {night_name(previous)}"</h2>
      <div class="columns">
        <Group title="Arrived" numbers={comparison.arrived} class="arrived"/>
        <Group title="Gone" numbers={comparison.gone} class="gone"/>
      </div>
      <Group title="Still here" numbers={comparison.stayed} class="stayed"/>
    } else {
      <h2>"There's no earlier walk to compare it with"</h2>
      <Plates numbers={comparison.arrived}/>
    }
  </section>
}

view Group(title: Str, numbers: [Text], ...div) {
  <div class="card stack" ...>
    <h3>"{title} ({numbers.size})"</h3>
    if numbers.is_empty() { <p class="muted">"None"</p> } else { <Plates numbers={numbers}/> }
  </div>
}
