// Inviting someone, and changing their role.
import calls { Edit, Seen }
import editing { Draft }
import form_state
import widgets/dialog
import widgets/toasts
import ../../src/carriers { Carrier }
import ../../src/people { Person, Position }
import ../../src/roles { Role }
import ./layout { Field }

pub view InviteDialog(choices: [Carrier], on.close) {
  var draft = Draft.of(Position { role: :guard })

  <dialog.Dialog aria-label="New invitation" on.close={on.close()}>
    <form
      edits={edit @draft}
      key={1}
      on.submit={
        await Server.people.invite(form)
        toasts.show("Their invitation is on its way.", kind: :success)
        on.close()
      }
    >
      <h2>"New invitation"</h2>
      <Field label="Their name" name="name" required autocomplete="off"/>
      <Field label="Their email" name="email" type="email" required autocomplete="off"/>
      <PositionFields position={edit @draft} choices={choices}/>
      <footer>
        <button type="button" on.click={on.close()}>"Cancel"</button>
        <button class="primary">"Invite"</button>
      </footer>
    </form>
  </dialog.Dialog>
}

// This stays until it's dismissed, since those people may have to be invited again.
pub fn report_withdrawn(addresses: [Text]) {
  if addresses.is_empty() { return }
  news = if addresses is [address] {
    "Their invitation to {address} was withdrawn."
  } else {
    "Their invitations to {addresses.join(", ")} were withdrawn."
  }

  toasts.show(news, kind: :warning, duration: 0s)
}

pub view PositionDialog(person: Person, choices: [Carrier], on.close) {
  var draft = Draft.of(person.position)

  fn save(change: Edit<Position>) {
    // allow(unchecked-edit): the form stops a press itself if a refresh has changed the position.
    (seen, position) = (Seen.of(person.position), form_state.typed(change))
    report_withdrawn(await Server.people.set_position(person.id, seen, position))
  }

  <dialog.Dialog aria-label="Change role" on.close={on.close()}>
    <form
      edits={edit @draft}
      key={person.id}
      on.submit={
        await save(form)
        on.close()
      }
    >
      <hgroup><h2>{person.name}</h2><p>{person.email}</p></hgroup>
      <PositionFields position={edit @draft} choices={choices}/>
      <footer>
        <button type="button" on.click={on.close()}>"Cancel"</button>
        <button class="primary">"Save"</button>
      </footer>
    </form>
  </dialog.Dialog>
}

table what_it_allows(role: Role) -> Str {
  :newcomer => "Sees nothing yet."
  :carrier  => "Sees one carrier's trailers and statements."
  :guard    => "Hands in lists, and sees only their own."
  :manager  => "Sees everything, and can demote or disable any other manager, including you."
}

view PositionFields(edit position: Draft<Position>, choices: [Carrier]) {
  <label>
    "Their role"
    <select aria-label="Their role" value={edit @position.role}>
      for role in Role.all key role { <option value={role}>{role.title}</option> }
    </select>
    <small>{what_it_allows(@position.role.value() else :newcomer)}</small>
  </label>
  if @position.role.value() is some(:carrier) {
    <label>
      "Their carrier"
      <select value={edit @position.carrier_id}>
        <option value="">
          if choices.is_empty() { "Add a carrier in Settings first" } else { "Choose…" }
        </option>
        for carrier in choices { <option value={carrier.id}>{carrier.name}</option> }
      </select>
    </label>
  }
}
