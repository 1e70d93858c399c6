import test_tabs { BrowserTab, open_tab }
import server/scenarios { anonymous, checkpoint }
import ./main { play }
import ./scene_people { joined, mailed_code, post_join, sign_in_by_form }

fn join_by_form(tab: BrowserTab, name: Str) {
  tab.click("Create an account")
  tab.type("Email", "{name}@example.com")
  tab.type("Name", name)
  tab.type("Password", "a-password")
  since = checkpoint()
  tab.click("Join")
  tab.type("Code", mailed_code(name, since))
  tab.click("Join")
}

test "signing in takes the right password, which its owner can change" with scenarios, test_tabs {
  play(() => {
    (_, tab) = (joined("ann"), open_tab("/"))
    sign_in_by_form(tab, "ann", "a-wrong-one")
    expect tab.is_visible("Those details don't match an account.")
    sign_in_by_form(tab, "ann", "a-password")
    tab.visit("/account")
    tab.type("Current password", "a-password")
    tab.type("New password", "another-password")
    tab.click("Change password")
    expect tab.is_visible("Your password has been changed.")
  })
}

test "nobody joins without the code that was mailed to their address" with scenarios {
  play(() => {
    since = checkpoint()
    _ = post_join("ann", none)
    expect post_join("bo", mailed_code("ann", since)).contains("That code is wrong")
    expect anonymous().send(Server.account.sign_in("bo@example.com", "a-password")) fails _
  })
}

test "someone changes their name, and a sign-out clears every tab" with scenarios, test_tabs {
  play(() => {
    tab = open_tab("/account")
    join_by_form(tab, "ann")
    tab.type("Name", "Ana Ruiz")
    tab.click("Change name")
    other = open_tab("/")
    expect other.is_visible("Welcome, Ana Ruiz")
    other.click("Account")
    other.click("Sign out")
    expect tab.is_visible("Sign in")
  })
}
