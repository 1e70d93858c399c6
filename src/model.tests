// Takes generated steps on the real server and on paper, and compares the screens after each one.
import calls { Edit, ExportCall, Seen }
import time
import server/scenarios { TestClient, checkpoint, kill, set_peer, start }
import ./billing { Row }
import ./carrier_changes { MovedNights }
import ./closing
import ./main { play }
import ./night_list { Verdict }
import ./ownership { OwnedStay }
import ./paper_yard {
  Carrier, Charge, Day, Guard, Moved, Number, PaperYard, Typo, days, february_days, first_price,
  january_days,
}
import ./reviews { ListVersion, Review }
import ./rounds { Sheet }
import ./scene { Crew, Payer, february }
import ./scene_people { Letter, id_of, invited, mail_since }
import ./setup
import ./spans { Span }
import ./stays { Tally }
import ./suspects { Suspect }
import ./tariff { Pesos, Price, PriceChange }
import ./timeline { Basis }
import ./to_do
import ./trailers
import ./typos
import ./yard { Chart }

type Numbers = List<Number> where it.size <= 3

type Step =
  | hand_in(Day, Guard, Numbers)
  | walk(Day, Guard, Numbers)
  | accept(Day, Guard)
  | send_back(Day, Guard)
  | withdraw(Day, Guard)
  | decide(Typo, Verdict)
  | answer(u8, Verdict)  // one of the open questions
  | undo(u8)
  | assign(Number, Day, Carrier?)
  | confirm(Numbers)
  | change_price(Day)
  | close
  | restart

type Steps = List<Step> where it.size <= 12

// The people at the real server, and the paper yard that it should agree with.
data Both {
  manager: TestClient,
  guards: List<(TestClient, Text)>,
  carriers: List<Payer>,
  paper: PaperYard,
}

fn suspect_of(typo: Typo) -> Suspect {
  Suspect { night: february(typo.day), missing: typo.missing.text, written: typo.written.text }
}

fn expect_reply<T: Owned>(client: TestClient, call: ExportCall<T>, is_allowed: Bool) {
  status = client.post_call(call).status()
  expect if is_allowed { status == 200 } else { status is 400 | 404 }
}

fn Both.id_of(self, carrier: Carrier?) -> Text? { @carriers[Int(try carrier)].id }

fn Both.sheet(self, day: Day, guard: Guard) -> Sheet {
  @guards[Int(guard)].0.send(Server.rounds.one(february(day))).sheet
}

fn Both.review(self, day: Day, guard: Guard) -> Review? {
  (client, guard_id) = @guards[Int(guard)]
  if client.send(Server.rounds.one(february(day))).status is none { return none }
  @manager.send(Server.reviews.one(february(day), guard_id))
}

// If there's no such list, this is made up.
fn Both.version(self, day: Day, guard: Guard) -> Seen<ListVersion> {
  if @review(day, guard) is some(review) { return Seen.of(review.version) }
  guard_id = @guards[Int(guard)].1
  Seen.of(ListVersion { night: february(day), guard_id, step_count: 0, effect: Tally {} })
}

// So is this.
fn Both.warning(self, day: Day, guard: Guard) -> Seen<Text> {
  if @review(day, guard) is none { return Seen.of("") }
  asking = Server.reviews.return_warning(february(day), @guards[Int(guard)].1)
  Seen.of(@manager.send(asking).fingerprint)
}

// The stay that has this night on paper. If there's none, this is made up.
fn Both.stay(self, number: Number, day: Day) -> OwnedStay {
  nights = @paper.stay(number, day)
  (first, last) = (february(nights.first() else day), february(nights.last() else day))
  OwnedStay {
    span: Span { number: number.text, first, last },
    carrier_id: @id_of(@paper.owner(number, day)),
  }
}

fn Both.take_step(edit self, step: Step) {
  match step {
    :hand_in(day, guard, numbers) => {
      typed = numbers.map(number => Text(number.text)).join(", ")
      change =
        Edit.of(@sheet(day, guard), Sheet { numbers: typed, is_yard_empty: numbers.is_empty() })
      is_allowed = @paper.hand_in(day, guard, numbers)
      expect_reply(@guards[Int(guard)].0, Server.rounds.hand_in(february(day), change), is_allowed)
    }
    :walk(day, guard, numbers) => {
      @take_step(:hand_in(day, guard, numbers))
      @take_step(:accept(day, guard))
    }
    :accept(day, guard) => {
      is_allowed = @paper.mark(day, guard, :accepted)
      expect_reply(@manager, Server.reviews.accept(@version(day, guard)), is_allowed)
    }
    :send_back(day, guard) => {
      is_allowed = @paper.mark(day, guard, :returned)
      returning = Server.reviews.send_back(@version(day, guard), @warning(day, guard), "Again.")
      expect_reply(@manager, returning, is_allowed)
    }
    :withdraw(day, guard) => {
      is_allowed = @paper.mark(day, guard, :withdrawn)
      withdrawing = Server.rounds.withdraw(february(day), Seen.of(@sheet(day, guard)))
      expect_reply(@guards[Int(guard)].0, withdrawing, is_allowed)
    }
    :decide(typo, verdict) => {
      is_allowed = @paper.decide(typo, verdict)
      expect_reply(@manager, Server.typos.decide(suspect_of(typo), verdict), is_allowed)
    }
    :answer(pick, verdict) => {
      open = @paper.questions()
      if not open.is_empty() { @take_step(:decide(open[Int(pick) % open.size], verdict)) }
    }
    :undo(pick) => {
      made = @manager.send(Server.typos.decisions())
      if made.is_empty() { return }
      at = Int(pick) % made.size
      @manager.send(Server.typos.undo(made[at]))
      @paper.undo(@paper.decisions()[at])
    }
    :assign(number, day, carrier) => {
      was = @stay(number, day)
      is_allowed = @paper.assign(number, day, carrier)
      assigning = Server.trailers.assign(Seen.of([was]), @id_of(carrier))
      if is_allowed {
        @manager.send(assigning)
      } else {
        expect @manager.send(assigning) fails e and e.code == "changed_elsewhere"
      }
    }
    :confirm(numbers) => {
      @manager.send(scene.confirming(@manager, numbers.map(number => number.text)))
      @paper.confirm(numbers)
    }
    :change_price(day) => {
      pesos = 1000 * (day + 2)
      change = PriceChange {
        from: february(day),
        price: Price.of(Pesos(pesos)) else panic("a price"),
      }

      is_allowed = @paper.change_price(day, pesos)
      expect_reply(@manager, Server.setup.change_price(change), is_allowed)
    }
    :close => {
      figures = @manager.send(Server.billing.overview(scene.month(1))).figures
      is_allowed = @paper.close_january()
      expect_reply(@manager, Server.closing.close(Seen.of(figures)), is_allowed)
    }
    :restart => {
      kill()
      start([])
    }
  }
}

fn Both.amount(self, charges: [Charge]) -> Pesos {
  Pesos(charges.sum(charge => charge.sign * @paper.price(charge.day)))
}

// Its number, first and last nights, whether it's a credit, its inferred nights and its amount.
type PaperRow = (Text?, time.Date, time.Date, Bool, Int, Pesos)

// A statement has a row for each run of one number's nights that are all charged or all credited.
fn Both.rows_of(self, charges: [Charge]) -> List<PaperRow> {
  runs = charges.sorted_by(it => (Int(it.number), it.sign, it.day))
  var expected = List<PaperRow>(), start = 0
  for i, charge in runs {
    if runs.get(i + 1) is some(next)
        and (next.number, next.sign, next.day) == (charge.number, charge.sign, charge.day + 1) {
      continue
    }

    run = runs[start..i + 1]
    start = i + 1
    is_theirs = days.any(
      day => run[0].day - 1 <= day <= charge.day + 1
        and @paper.owner(charge.number, day) == charge.payer
    )
    expected.push(
      (
        if is_theirs { some(Text(charge.number.text)) } else { none },
        february(run[0].day),
        february(charge.day),
        charge.sign < 0,
        run.count(it => it.is_inferred),
        @amount(run),
      )
    )
  }

  expected
}

fn Both.compare_rows(self, shown: [Row], charges: [Charge]) {
  expected = @rows_of(charges)
  told = shown.map(
    it => (
      copy it.number,
      it.first,
      it.last,
      it.is_credit,
      it.charges.tally.inferred,
      it.charges.amount,
    )
  )
  expect told.size == expected.size
    and expected.all(row => told.count(it => it == row) == expected.count(it => it == row))
}

// Why a night is billed to one of these, or none if it isn't.
fn Both.basis_for(self, payers: [Carrier?], number: Number, day: Day) -> Basis? {
  if payers.has(@paper.owner(number, day)) { @paper.basis(number, day) } else { none }
}

const every_payer: List<Carrier?> = [some(:norte), some(:bravo), none]

fn Both.compare_bills(self, nights: [Day]) {
  month = february(nights[0]).year_month()
  balances = @manager.send(Server.billing.overview(month)).balances
  for carrier in every_payer {
    own = @paper.charges(nights).filter(it => it.payer == carrier)
    adjustments = @paper.adjustments(nights).filter(it => it.payer == carrier)
    balance = balances.first_where(it => it.carrier_id == @id_of(carrier))
    expect (balance?.charges.witnessed_amount else 0)
      == @amount(own.filter(it => not it.is_inferred))
    expect (balance?.charges.inferred_amount else 0) == @amount(own.filter(it => it.is_inferred))
    expect (balance?.adjusted else 0) == @amount(adjustments)
    if carrier is some(known) {
      Payer { client, id } = @carriers[Int(known)]
      statement = client.send(Server.billing.statement(id, month))
      expect statement.total == balance?.charges and statement.due == balance?.due
      expect statement.due == @amount(own + adjustments)
      @compare_rows(statement.lines, own)
      @compare_rows(statement.adjustments, adjustments)
    }
  }
}

// The client has to be shown the stays that are billed to these, and no others.
fn Both.compare_stays(self, client: TestClient, payers: [Carrier?]) {
  chart = client.send(Server.yard.chart(february(3)))
  trailers = client.send(Server.trailers.list())
  latest_walk = days.last_where(day => @paper.is_walked(day)).map(day => february(day))
  var listed = List<OwnedStay>()
  for number in Number.all {
    for payer in every_payer {
      @compare_row(chart, number, payer, is_shown: payers.has(payer))
    }

    billed = days.filter(day => @basis_for(payers, number, day) is not none)
    stays = Set.of(billed.map(day => @stay(number, day))).keys()
    latest = stays.last() else {
      expect client.send(Server.timeline.of_trailer(number.text)) fails e and e.kind is :not_found
      continue
    }

    for day in billed {
      row = trailers.first_where(
        it => it.number == number.text and scene.stay_of(it).span.has(february(day))
      )
      expect row?.suggested_id == @id_of(@paper.suggestion(number, day))
    }

    if payers == every_payer { listed.extend(stays) } else { listed.push(latest) }
    timeline = client.send(Server.timeline.of_trailer(number.text))
    expect scene.stay_of(timeline.trailer) == latest
    expect timeline.stays.reversed().map(it => (it.first, it.last, copy it.carrier_id))
      == stays.map(it => (it.span.first, it.span.last, copy it.carrier_id))
    stretches = timeline.stays.flat_map(stay => stay.stretches)
    told = days.map(day => stretches.first_where(it => it.first <= february(day) <= it.last)?.basis)
    expect told == days.map(day => @basis_for(payers, number, day))
  }

  expect trailers.map(trailer => scene.stay_of(trailer)) == listed
  expect trailers.all(trailer => trailer.is_in_yard == (trailer.last_seen == latest_walk))
  expect chart.in_yard_count == listed.count(stay => stay.span.last == latest_walk)
}

fn Both.compare_row(self, chart: Chart, number: Number, payer: Carrier?, is_shown: Bool) {
  rows = chart.rows.filter(row => row.number == number.text and row.carrier_id == @id_of(payer))
  expected = days.map(day => @basis_for([payer], number, day))
  expect rows.size == if is_shown and expected.any(basis => basis is not none) { 1 } else { 0 }
  row = rows.first() else return
  expect row.tally.inferred == expected.count(basis => basis == :inferred)
  expect row.tally.witnessed == expected.count(basis => basis is some(:witnessed | :corrected))

  latest_walk = days.last_where(day => @paper.is_walked(day)) else panic("a night is billed")
  is_in_yard = @basis_for([payer], number, latest_walk) is not none
  expect row.marks.count(mark => mark == :pending) == if is_in_yard { 3 - latest_walk } else { 0 }
}

fn Both.compare(self) {
  @compare_bills(january_days)
  @compare_bills(february_days)
  @compare_stays(@manager, every_payer)
  for carrier in Carrier.all {
    @compare_stays(@carriers[Int(carrier)].client, [some(carrier)])
  }

  asked = @manager.send(Server.typos.questions()).map(question => question.suspect)
  expect asked == @paper.questions().map(typo => suspect_of(typo))
  expect @manager.send(Server.typos.decisions()).map(it => (it.suspect, it.verdict))
    == @paper.decisions().map(it => (suspect_of(it.typo), it.verdict))
  to_do = @manager.send(Server.to_do.counts())
  unassigned = Number.all.sum(number => days.count(day => {
    @paper.stay(number, day).first() == day and @paper.owner(number, day) is none
  }))

  expect to_do.typos == asked.size and to_do.unassigned == unassigned
  expect to_do.ready_month == if @paper.may_close_january() { some(scene.month(1)) } else { none }
}

// Random steps seldom make a typo, so the yard begins with one, between two carriers' numbers.
const opening_steps: List<Step> = [
  :change_price(2),
  :walk(-1, :gus, [:a, :unlike]),
  :walk(1, :gus, [:c, :unlike]),
  :walk(2, :lupe, [:a]),
  :assign(:a, -1, :norte),
  :assign(:c, 1, :bravo),
]

fn Both.new() -> Both {
  crew = Crew()
  crew.manager.send(Server.setup.set_opening_price(first_price))
  var both = Both {
    guards: [(copy crew.gus, copy crew.gus_id), invited("lupe", :guard)],
    carriers: [crew.add_carrier("Norte"), crew.add_carrier("Bravo")],
    manager: crew.manager,
    paper: PaperYard(),
  }

  for step in opening_steps { both.take_step(step) }
  both
}

fn play_both(steps: [Step]) {
  play(() => {
    var both = Both()
    for step in steps {
      both.take_step(step)
      both.compare()
    }
  })
}

test "the server agrees with a yard that's run on paper" (steps: Steps) with scenarios {
  set_time_limit(5m)
  play_both(steps)
}

test "the server agrees with paper when a second guard repeats a typo that was kept apart"
    with scenarios {
  play_both([
    :answer(0, :kept_apart),
    :walk(1, :lupe, [:c]),
    :answer(0, each(Verdict.all)),
    :undo(each(0, 1)),
    :send_back(1, :gus),
  ])
}

test "the server agrees with paper on a second guard's look-alikes, before or after a decision"
    with scenarios {
  set_time_limit(5m)
  numbers = [Number.a, :b, :c].filter(_ => each(true, false))
  (second, answer) = (Step.walk(1, :lupe, numbers), Step.answer(0, each(Verdict.all)))
  play_both(each([second, answer, answer], [answer, second, answer]))
}

// A number has two stays, which a returned list then joins and a late one parts again.
test "the server agrees with paper however a number's stays are assigned, joined and parted" (
  payers: (Carrier?, Carrier?),
  steps: Steps,
) with scenarios {
  set_time_limit(5m)
  opening: List<Step> = [
    :walk(0, :gus, [:a]),
    :walk(3, :gus, [:c]),
    :assign(:a, 0, payers.0),
    :assign(:a, 2, payers.1),
    :send_back(1, :gus),
  ]

  play_both(opening + steps + [:walk(1, :gus, []), :confirm([:a, :c])])
}

test "the server agrees with paper whatever happens to January once it's closed" (steps: Steps)
    with scenarios {
  set_time_limit(5m)
  closing: List<Step> = [:answer(0, :merged), :assign(:unlike, -1, :bravo), :close]
  play_both(closing + steps + [:undo(0), :assign(:unlike, -1, :norte)])
}

// ## Mail

fn Both.compare_mail(self, letters: [Letter], carrier: Carrier) {
  own = @paper.charges(january_days).filter(it => it.payer == carrier)
  theirs = letters.filter(letter => letter.to == carrier.name)
  expect theirs.size == if @paper.is_january_closed() and not own.is_empty() { 1 } else { 0 }
  letter = theirs.first() else return
  rows = @rows_of(own).sorted_by(row => (row.0 is none, row.0 else "", row.1, row.2, row.4))
  expected = rows.map(((number, first, last, _, inferred, amount)) => {
    from = if first == last { "" } else { "Jan {first.day} – " }
    nights = "{last.day - first.day + 1 - inferred} witnessed, {inferred} inferred"
    "{number else "Removed"} | {from}Jan {last.day}, 2027 | {nights} | MX${amount}"
  })

  expect letter.lines[0] == "Amount due: MX${@amount(own)}"
  expect letter.lines.filter(line => line.contains(" | ")) == expected
}

test "each carrier is mailed January as it is on paper, whatever happens until the relay is back" (
  before: Steps,
  after: Steps,
) with scenarios {
  set_time_limit(5m)
  play(() => {
    var both = Both()
    since = checkpoint()
    set_peer("smtp", :down, optional: true)  // The steps may keep January from closing.
    for step in before + [:answer(0, :merged), :assign(:unlike, -1, :bravo), :close] + after {
      both.take_step(step)
    }

    set_peer("smtp", :ok)
    letters = mail_since(since)
    expect letters.all(letter => Carrier.from_name(letter.to) is not none)
    for carrier in Carrier.all { both.compare_mail(letters, carrier) }
  })
}

// ## What a Return does to carriers

table name_of(payer: Carrier?) -> Str {
  some(:norte) => "Norte"
  some(:bravo) => "Bravo"
  none         => "No carrier"
}

// The nights whose carrier a list's Return would change on paper.
fn Both.moved_by(self, day: Day, guard: Guard) -> List<Moved> {
  var returned = copy @paper
  _ = returned.mark(day, guard, :returned)
  @paper.moved_in(returned)
}

// Every list's Return has to show those nights, and no others.
fn Both.compare_returns(self) {
  for day in days {
    for guard in Guard.all {
      if @review(day, guard) is none { continue }
      asking = Server.reviews.return_warning(february(day), @guards[Int(guard)].1)
      expect @manager.send(asking).rows == @moved_by(day, guard).map(run => MovedNights {
        number: run.number.text,
        first: february(run.first),
        last: february(run.last),
        count: run.last - run.first + 1,
        from: name_of(run.from),
        to: name_of(run.to),
      })
    }
  }
}

// Random steps seldom leave a stay hanging on one list, so these begin with three that do: one
// whose only record is on that list's night, one that it parts from another, and one that it holds
// together.
test "a Return shows just the nights that stay billed and change their carrier" (
  payers: (Carrier?, Carrier?, Carrier?),
  steps: Steps,
) with scenarios {
  set_time_limit(5m)
  opening: List<Step> = [
    :assign(:a, 2, payers.0),
    :assign(:unlike, -1, payers.1),
    :walk(2, :gus, [:b, :c, :unlike]),
    :assign(:b, 2, payers.2),
    :walk(3, :gus, [:a, :b, :unlike]),
  ]

  play(() => {
    var both = Both()
    for step in opening + steps {
      both.take_step(step)
      both.compare_returns()
    }
  })
}

// ## Old screens

// How many more nights are billed in one paper yard than in another.
fn difference(more: PaperYard, less: PaperYard) -> Tally {
  var tally = Tally {}
  for (paper, sign) in [(copy more, 1), (copy less, -1)] {
    for number in Number.all {
      tally.inferred += sign * days.count(day => paper.basis(number, day) == :inferred)
      tally.witnessed += sign
        * days.count(day => paper.basis(number, day) is some(:witnessed | :corrected))
    }
  }

  tally
}

// A list's review and its Return's warning, and the nights that were to move when those were
// opened.
data Opened { day: Day, guard: Guard, shown: Review, warned: Seen<Text>, moved: List<Moved> }

// Accepts the list if it was waiting, and returns it if it was accepted.
fn Both.press(edit self, opened: Opened) {
  Opened { day, guard, shown, warned, moved } = opened
  (seen, is_waiting) = (Seen.of(shown.version), shown.status == :waiting)
  var pressed = copy @paper
  if not pressed.mark(day, guard, if is_waiting { :accepted } else { :returned }) { return }
  effect = if is_waiting { difference(pressed, @paper) } else { difference(@paper, pressed) }
  call = if is_waiting {
    Server.reviews.accept(seen)
  } else {
    Server.reviews.send_back(seen, warned, "Again.")
  }

  if effect == shown.version.effect and moved == @moved_by(day, guard) {
    @manager.send(call)
    @paper = pressed
  } else {
    expect @manager.send(call) fails e and e.code == "changed_elsewhere"
  }
}

// Every review is opened before any is acted on, so each press can put the others out of date.
test "Accept and Return go through just when they change the bills by what the review showed" (
  steps: Steps,
  meanwhile: (Number, Day, Carrier?)?,
) with scenarios {
  set_time_limit(5m)
  play(() => {
    var both = Both(), opened = List<Opened>()
    both.take_step(:hand_in(3, :gus, [:a, :unlike]))
    for step in steps { both.take_step(step) }
    for day in days {
      for guard in Guard.all {
        shown = both.review(day, guard) else continue
        (warned, moved) = (both.warning(day, guard), both.moved_by(day, guard))
        opened.push(Opened { day, guard, shown, warned, moved })
      }
    }

    if meanwhile is some((number, day, payer)) { both.take_step(:assign(number, day, payer)) }
    for screen in opened { both.press(screen) }
    both.compare()
  })
}
