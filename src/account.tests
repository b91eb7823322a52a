import test_tabs { open_tab }
import server/scenarios { anonymous, checkpoint }
import ./arrivals { joined, mailed_code, sign_in_by_form }
import ./main { play }

test "signing in takes the right password, which its owner can change" with scenarios, test_tabs {
  play(() => {
    (_, tab) = (joined("ann"), open_tab("/"))
    sign_in_by_form(tab, "ann", "a-wrong-one")
    expect tab.is_visible("Those details don't match an account.")
    sign_in_by_form(tab, "ann", "a-password")
    tab.visit("/account")
    tab.type("Current password", "a-password")
    tab.type("New password", "another-password")
    tab.click("Change password")
    expect tab.is_visible("Your password has been changed.")
  })
}

test "nobody joins without the code that was mailed to their address" with scenarios {
  play(() => {
    since = checkpoint()
    _ = anonymous().post_call(Server.account.join("ann", "ann@example.com", "a-password", none))
    code = if anyone_may_join { mailed_code("ann@example.com", since) } else { "" }
    refusal = if anyone_may_join { "That code is wrong" } else { "You need an invitation" }
    joining = Server.account.join("bo", "bo@example.com", "a-password", code)
    expect anonymous().post_call(joining).contains(refusal)
    expect anonymous().send(Server.account.sign_in("bo@example.com", "a-password")) fails _
  })
}

test "a newcomer who leaves the code blank is asked for it" with scenarios, test_tabs {
  if not anyone_may_join { return }
  play(() => {
    tab = open_tab("/")
    tab.click("Create an account")
    tab.type("Email", "ann@example.com")
    tab.type("Name", "ann")
    tab.type("Password", "a-password")
    tab.click("Join")
    tab.click("Join")
    expect tab.is_visible("Enter the code.")
  })
}
