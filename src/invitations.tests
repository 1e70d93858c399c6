// What becomes of a manager's invitations when they stop being one.
import calls
import tasks
import test_tabs
import server/scenarios { TestClient, anonymous, checkpoint, kill, start, wait }
import ./main { play, play_upgraded }
import ./people { Position }
import ./reset
import ./roles { Role }
import ./carriers
import ./scene_people { id_of, invite, invited, joined, link_works, mailed_code, moving, signed_in }
import ./account

with scenarios

test "disabling a manager withdraws the invitations that they sent, and says which" with test_tabs {
  play(() => {
    (first, (mia, _)) = (signed_in("manager"), invited("mia", :manager))
    (a, b) = (invite(mia, "a", :manager), invite(mia, "b", :guard))
    expect link_works(invite(mia, "c", :guard))
    d = invite(first, "d", :guard)
    office = first.open_tab("/people")
    office.click("Manage mia@example.com")
    office.set_network(each(:ok, :lost_reply(1)))
    office.click("Disable")
    wait(45s)
    expect not link_works(a) and not link_works(b)
    expect office.is_visible("Their invitations to a@example.com, b@example.com were withdrawn.")

    office.click("Manage mia@example.com")
    office.click("Enable")
    expect not link_works(a) and not link_works(b)
    expect link_works(invite(first, "a", :guard)) and link_works(invite(first, "b", :guard))
    expect signed_in("c").send(Server.account.me()).role == :guard and link_works(d)
  })
}

test "demoting a manager withdraws their invitations, but not one that another sent again"
    with test_tabs {
  play(() => {
    (first, (mia, _), role) =
      (signed_in("manager"), invited("mia", :manager), each(Role.guard, Role.manager))
    (a, _) = (invite(mia, "a", role), invite(mia, "b", role))
    b = invite(first, "b", role)
    kill()
    start([])
    office = first.open_tab("/people")
    office.click("Manage mia@example.com")
    office.click("Change role…")
    office.type("Their role", "guard")
    office.click("Save")
    expect not link_works(a) and link_works(b)
    expect office.is_visible("Their invitation to a@example.com was withdrawn.")
  })
}

test "an invitation is still its sender's after a change of role and a new link" {
  play(() => {
    (first, (mia, mia_id)) = (signed_in("manager"), invited("mia", :manager))
    old_link = invite(mia, "a", :guard)
    _ = first.send(moving(id_of(first, "a"), :guard, :manager))
    wait(15m)
    since = checkpoint()
    anonymous().send(Server.reset.send_link("a@example.com"))
    new_link = mailed_code("a", since)
    expect first.send(Server.people.set_disabled(mia_id, true)) == ["a@example.com"]
    expect not link_works(old_link) and not link_works(new_link)
  })
}

test "someone who was invited to a carrier keeps nothing of it, even if they were disabled" {
  play(() => {
    (first, (mia, mia_id)) = (signed_in("manager"), invited("mia", :manager))
    _ = invite(mia, "a", :carrier, mia.send(Server.carriers.add("Norte")))
    _ = first.send(Server.people.set_disabled(id_of(first, "a"), each(false, true)))
    expect first.send(Server.people.set_disabled(mia_id, true)) == ["a@example.com"]
    me = joined("a").send(Server.account.me())
    expect me.role == :newcomer and me.carrier is none
  })
}

fn removing(id: Str) -> calls.ExportCall<List<Text>> {
  each(Server.people.set_disabled(id, true), moving(id, :manager, :guard))
}

test "an invitation that's sent as its sender is removed is refused or withdrawn" {
  play(() => {
    (first, (mia, mia_id)) = (signed_in("manager"), invited("mia", :manager))
    inviting = Server.people.invite("a", "a@example.com", Position { role: :manager })
    removal = removing(mia_id)
    simulate(only: [], () => {
      replies = tasks.map_index(2, i => match i {
        0 => mia.post_call(inviting)
        else => first.post_call(removal)
      })

      expect replies[0].status() < 500 and replies[1].status() == 200
      expect replies[1].contains("a@example.com") == (replies[0].status() == 200)
      expect first.send(Server.people.list()).size == 2
    })
  })
}

test "an invitation that's accepted as its sender is removed is either accepted or withdrawn" {
  play(() => {
    (first, (mia, mia_id)) = (signed_in("manager"), invited("mia", :manager))
    (link, removal) = (invite(mia, "a", :manager), removing(mia_id))
    simulate(only: [], () => {
      replies = tasks.map_index(2, i => match i {
        0 => anonymous().post_call(Server.reset.set_password(link, "a-password"))
        else => first.post_call(removal)
      })

      is_accepted = replies[0].status() == 200
      expect replies[1].status() == 200 and replies[1].contains("a@example.com") != is_accepted
      expect first.send(Server.people.list()).any(person => person.name == "a") == is_accepted
    })
  })
}

// The release before this rule left these files, after Mia, a manager, had invited a and b.
const invited_yard = embed "invited_yard/"
const old_link_for_a = "7d75c01ed0281f488b07fa14cb1a61an"

test "an earlier release's invitation is left alone, unless it has been sent again" {
  play_upgraded(invited_yard, _ => {
    (first, b) = (signed_in("manager"), invite(signed_in("mia"), "b", :guard))
    expect first.send(Server.people.set_disabled(id_of(first, "mia"), true)) == ["b@example.com"]
    expect link_works(old_link_for_a) and not link_works(b)
  })
}

// ## Any order of events

// The first manager always stays one, and makes the changes to the other two.
type Sender = manager | mia | max
type Guest = a | b | c

type Event =
  | invite(Sender, Guest, as_manager: Bool)
  | accept(Guest)
  | withdraw(Guest)
  | set_disabled(Sender, Bool)
  | set_manager(Sender, Bool)
  | restart

type Events = List<Event> where it.size <= 12

// The accounts as they'd be kept on paper.
data Roll {
  open: Map<Guest, (Sender, Text)> = Map(),  // who sent each invitation last, and its link
  joined: Set<Guest> = Set(),
  links: List<Text> = [],  // every one that was ever sent
  disabled: Set<Sender> = Set(),
  demoted: Set<Sender> = Set(),
}

fn Roll.may_invite(self, sender: Sender) -> Bool {
  not @disabled.has(sender) and not @demoted.has(sender)
}

fn Roll.follow(edit self, first: TestClient, event: Event) {
  var told = List<Text>()
  match event {
    :invite(sender, guest, as_manager) => {
      if not @may_invite(sender) or @joined.has(guest) { return }
      link = invite(signed_in(sender.name), guest.name, if as_manager { :manager } else { :guard })
      @links.push(link)
      @open[guest] = (sender, link)
    }
    :accept(guest) => {
      (_, link) = @open.swap_remove(guest) else return
      expect link_works(link)
      @joined.add(guest)
    }
    :withdraw(guest) => {
      if @open.swap_remove(guest) is none { return }
      first.send(Server.people.withdraw(id_of(first, guest.name)))
    }
    :set_disabled(:manager, _) | :set_manager(:manager, _) => {}
    :set_disabled(sender, is_disabled) => {
      told = first.send(Server.people.set_disabled(id_of(first, sender.name), is_disabled))
      if is_disabled { @disabled.add(sender) } else { _ = @disabled.swap_remove(sender) }
    }
    :set_manager(sender, is_manager) => {
      from: Role = if @demoted.has(sender) { :guard } else { :manager }
      to: Role = if is_manager { :manager } else { :guard }
      told = first.send(moving(id_of(first, sender.name), from, to))
      if is_manager { _ = @demoted.swap_remove(sender) } else { @demoted.add(sender) }
    }
    :restart => {
      kill()
      start([])
    }
  }

  lapsed = Guest.all.filter(it => @open.get(it) is some((sender, _)) and not @may_invite(sender))
  expect told == lapsed.map(guest => "{guest.name}@example.com")
  for guest in lapsed { _ = @open.swap_remove(guest) }
}

test "a link works just while whoever last sent it has been an enabled manager throughout" (
  events: Events,
) {
  set_time_limit(5m)
  opening: List<Event> = [:invite(:mia, :a, true), :invite(:max, :b, false)]
  play(() => {
    first = signed_in("manager")
    for name in ["mia", "max"] { _ = invited(name, :manager) }
    var roll = Roll {}
    for event in opening + events {
      roll.follow(first, event)
      listed = first.send(Server.people.list()).filter(person => person.is_invited)
      expect listed.map(person => person.name).sorted()
        == roll.open.keys().map(guest => Text(guest.name)).sorted()
    }

    for link in roll.links {
      expect link_works(link) == roll.open.any((_, sent) => sent.1 == link)
    }
  })
}
