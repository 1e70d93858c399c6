// Where a guard types one night's numbers. It's made for a phone, in a yard with a poor signal.
import calls
import drafts
import editing { Draft }
import locale
import router
import time { Date }
import widgets/dialog
import widgets/toasts
import ../../share/trailer_number { Reading }
import ../../src/rounds { Sheet }
import ./layout { Field, Shell }
import ./list_parts { History, Plates, StatusBadge, trailer_count }
import ./night_parts { night_name }

view SheetScreen(night: Date) at "/rounds/{night}" in Shell {
  live own = await Server.rounds.one(night)

  <title>"Night of {night_name(night)}"</title>
  <header>
    <h1>"Night of {night_name(night)}"</h1>
    if @own.status is some(status) { <StatusBadge status={status}/> }
  </header>
  if @own.status == :returned {
    <p class="alert danger">"The manager says: {@own.history.last()?.note else ""}"</p>
  }
  if @own.status == :accepted {
    <Preview reading={trailer_number.read_all(@own.sheet.numbers)}/>
  } else {
    <SheetForm night={night} sheet={@own.sheet}/>
  }
  if not @own.history.is_empty() { <History lines={@own.history}/> }
  if @own.status is some(:waiting | :returned) { <Withdraw night={night} sheet={@own.sheet}/> }
}

view SheetForm(night: Date, sheet: Sheet) {
  var draft = Draft.of(sheet)
  live typed = @draft.numbers.text()

  <form
    edits={edit @draft}
    key={night}
    on.submit={
      await Server.rounds.hand_in(night, form)
      toasts.show("Your list is with the manager.", kind: :success)
      router.push("/rounds")
    }
  >
    <label>
      "Trailer numbers"
      <textarea
        class="numbers"
        aria-label="Trailer numbers"
        value={edit @draft.numbers}
        autocapitalize="characters"
        autocomplete="off"
        spellcheck="false"
      ></textarea>
      <small>
        "One on each line, just as you see it. You only need a signal to hand the list in."
      </small>
    </label>
    if @typed.is_blank() {
      <label>
        <input type="checkbox" checked={edit @draft.is_yard_empty}/>
        "I walked the rows, and the yard was empty"
      </label>
    } else {
      <Preview reading={trailer_number.read_all(@typed)}/>
    }
    <Field label="Note for the manager" placeholder="Optional" value={edit @draft.remark}/>
    <drafts.Autosave name="list"/>
    <button class="primary">"Hand in"</button>
  </form>
}

view Preview(reading: Reading) {
  <div class="stack preview">
    <strong>{trailer_count(reading.numbers.size)}</strong>
    for i, entry in reading.crowded key i {
      <p class="danger">{trailer_number.advice_on_crowded(entry)}</p>
    }
    if not reading.unreadable.is_empty() {
      <p class="danger">"Can't be read: {locale.list(reading.unreadable)}"</p>
    }
    if not reading.repeated.is_empty() {
      <p class="warning">"Repeated, and counted once: {reading.repeated.join(", ")}"</p>
    }
    <Plates numbers={reading.numbers.map(number => Text(number))}/>
  </div>
}

view Withdraw(night: Date, sheet: Sheet) {
  live decision = calls.deciding_on(sheet)

  fn withdraw() {
    detail = "The manager won't review it, unless you hand it in again."
    if await dialog.confirm("Withdraw this list?", detail: detail, accept: "Withdraw") {
      await Server.rounds.withdraw(night, @decision.seen)
    }
  }

  <div><button class="ghost danger" on.click={await withdraw()}>"Withdraw this list"</button></div>
}
