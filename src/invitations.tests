// What becomes of a manager's invitations when they stop being one.
import test_tabs
import server/scenarios { TestClient, anonymous, checkpoint, kill, start }
import ./account { mailed_code, signed_in }
import ./main { play }
import ./people { Position, invited }
import ./reset
import ./roles { Role }

with scenarios

// Returns the code in the link.
fn invite(sender: TestClient, name: Str, role: Role) -> Text {
  since = checkpoint()
  sender.send(Server.people.invite(name, "{name}@example.com", Position { role }))
  mailed_code(name, since)
}

// Tries to accept an invitation.
fn link_works(code: Str) -> Bool {
  anonymous().post_call(Server.reset.set_password(code, "a-password")).status() == 200
}

test "disabling a manager withdraws the invitations that they sent, and says which" with test_tabs {
  play(() => {
    (first, (mia, _)) = (signed_in("manager"), invited("mia", :manager))
    (a, b) = (invite(mia, "a", :manager), invite(mia, "b", :guard))
    expect link_works(invite(mia, "c", :guard))
    d = invite(first, "d", :guard)
    office = first.open_tab("/people")
    office.click("Manage mia@example.com")
    office.click("Disable")
    expect not link_works(a) and not link_works(b)
    expect office.is_visible("Their invitations to a@example.com, b@example.com were withdrawn.")

    office.click("Manage mia@example.com")
    office.click("Enable")
    expect not link_works(a) and not link_works(b)
    expect link_works(invite(first, "a", :guard)) and link_works(invite(first, "b", :guard))
    expect signed_in("c").send(Server.account.me()).role == :guard and link_works(d)
  })
}

test "so does giving them another role, but not one that was sent again by someone else"
    with test_tabs {
  play(() => {
    (first, (mia, _), role) =
      (signed_in("manager"), invited("mia", :manager), each(Role.guard, Role.manager))
    (a, _) = (invite(mia, "a", role), invite(mia, "b", role))
    b = invite(first, "b", role)
    kill()
    start([])
    office = first.open_tab("/people")
    office.click("Manage mia@example.com")
    office.click("Change role…")
    office.type("Their role", "guard")
    office.click("Save")
    expect not link_works(a) and link_works(b)
    expect office.is_visible("Their invitation to a@example.com was withdrawn.")
  })
}
