// What becomes of a manager's invitations when they stop being one.
import test_tabs
import server/scenarios { TestClient, anonymous, checkpoint, kill, start }
import ./account { mailed_code, signed_in }
import ./main { play }
import ./people { Position, id_of, invited, moving }
import ./reset
import ./roles { Role }

with scenarios

// Returns the code in the link.
fn invite(sender: TestClient, name: Str, role: Role) -> Text {
  since = checkpoint()
  sender.send(Server.people.invite(name, "{name}@example.com", Position { role }))
  mailed_code(name, since)
}

// Tries to accept an invitation.
fn link_works(code: Str) -> Bool {
  anonymous().post_call(Server.reset.set_password(code, "a-password")).status() == 200
}

test "disabling a manager withdraws the invitations that they sent, and says which" with test_tabs {
  play(() => {
    (first, (mia, _)) = (signed_in("manager"), invited("mia", :manager))
    (a, b) = (invite(mia, "a", :manager), invite(mia, "b", :guard))
    expect link_works(invite(mia, "c", :guard))
    d = invite(first, "d", :guard)
    office = first.open_tab("/people")
    office.click("Manage mia@example.com")
    office.click("Disable")
    expect not link_works(a) and not link_works(b)
    expect office.is_visible("Their invitations to a@example.com, b@example.com were withdrawn.")

    office.click("Manage mia@example.com")
    office.click("Enable")
    expect not link_works(a) and not link_works(b)
    expect link_works(invite(first, "a", :guard)) and link_works(invite(first, "b", :guard))
    expect signed_in("c").send(Server.account.me()).role == :guard and link_works(d)
  })
}

test "so does giving them another role, but not one that was sent again by someone else"
    with test_tabs {
  play(() => {
    (first, (mia, _), role) =
      (signed_in("manager"), invited("mia", :manager), each(Role.guard, Role.manager))
    (a, _) = (invite(mia, "a", role), invite(mia, "b", role))
    b = invite(first, "b", role)
    kill()
    start([])
    office = first.open_tab("/people")
    office.click("Manage mia@example.com")
    office.click("Change role…")
    office.type("Their role", "guard")
    office.click("Save")
    expect not link_works(a) and link_works(b)
    expect office.is_visible("Their invitation to a@example.com was withdrawn.")
  })
}

// ## Any order of events

// The first manager always stays one, and makes the changes to the other two.
type Sender = manager | mia | max
type Guest = a | b | c

type Event =
  | invite(Sender, Guest, as_manager: Bool)
  | accept(Guest)
  | withdraw(Guest)
  | set_disabled(Sender, Bool)
  | set_manager(Sender, Bool)
  | restart

type Events = List<Event> where it.size <= 12

// The accounts as they'd be kept on paper.
data Roll {
  open: Map<Guest, (Sender, Text)> = Map(),  // who sent each invitation last, and its link
  joined: Set<Guest> = Set(),
  links: List<Text> = [],  // every one that was ever sent
  disabled: Set<Sender> = Set(),
  demoted: Set<Sender> = Set(),
}

fn Roll.may_invite(self, sender: Sender) -> Bool {
  not @disabled.has(sender) and not @demoted.has(sender)
}

fn Roll.follow(edit self, first: TestClient, event: Event) {
  match event {
    :invite(sender, guest, as_manager) => {
      if not @may_invite(sender) or @joined.has(guest) { return }
      link = invite(signed_in(sender.name), guest.name, if as_manager { :manager } else { :guard })
      @links.push(link)
      @open[guest] = (sender, link)
    }
    :accept(guest) => {
      (_, link) = @open.swap_remove(guest) else return
      expect link_works(link)
      @joined.add(guest)
    }
    :withdraw(guest) => {
      if @open.swap_remove(guest) is none { return }
      first.send(Server.people.withdraw(id_of(first, guest.name)))
    }
    :set_disabled(:manager, _) | :set_manager(:manager, _) => {}
    :set_disabled(sender, is_disabled) => {
      _ = first.send(Server.people.set_disabled(id_of(first, sender.name), is_disabled))
      if is_disabled { @disabled.add(sender) } else { _ = @disabled.swap_remove(sender) }
    }
    :set_manager(sender, is_manager) => {
      from: Role = if @demoted.has(sender) { :guard } else { :manager }
      to: Role = if is_manager { :manager } else { :guard }
      _ = first.send(moving(id_of(first, sender.name), from, to))
      if is_manager { _ = @demoted.swap_remove(sender) } else { @demoted.add(sender) }
    }
    :restart => {
      kill()
      start([])
    }
  }

  for guest in Guest.all {
    if @open.get(guest) is some((sender, _)) and not @may_invite(sender) {
      _ = @open.swap_remove(guest)
    }
  }
}

test "a link works just while whoever last sent it has been an enabled manager throughout" (
  events: Events,
) {
  set_time_limit(5m)
  opening: List<Event> = [:invite(:mia, :a, true), :invite(:max, :b, false)]
  play(() => {
    first = signed_in("manager")
    for name in ["mia", "max"] { _ = invited(name, :manager) }
    var roll = Roll {}
    for event in opening + events {
      roll.follow(first, event)
      listed = first.send(Server.people.list()).filter(person => person.is_invited)
      expect listed.map(person => person.name).sorted()
        == roll.open.keys().map(guest => Text(guest.name)).sorted()
    }

    for link in roll.links {
      expect link_works(link) == roll.open.any((_, sent) => sent.1 == link)
    }
  })
}
