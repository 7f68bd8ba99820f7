import test_tabs { open_tab }
import server/scenarios { anonymous, checkpoint, wait }
import ./helpers { member, sign_in_by_form }
import ./main { play }
import ./reset

fn sign_up(name: Str, code: Text?) {
  anonymous().send(Server.account.join(name, "{name}@example.com", "a-password", code))
}

test "signing in takes the right password, which its owner can change" with scenarios, test_tabs {
  play(() => {
    (_, tab) = (member("ann"), open_tab("/"))
    sign_in_by_form(tab, "ann", "a-wrong-one")
    expect tab.is_visible("Those details don't match an account.")
    sign_in_by_form(tab, "ann", "a-password")
    tab.visit("/account")
    tab.type("Current password", "a-password")
    tab.type("New password", "another-password")
    tab.click("Change password")
    expect tab.is_visible("Your password has been changed.")
  })
}

test "signing up is refused, with or without a code, and makes no account" with scenarios {
  play(() => {
    expect sign_up("bo", each(none, some(""), some("k7qm-2x9d-ht4b"))) fails e
      and e.kind is :forbidden
      and e.message == "You need an invitation to join."
    expect anonymous().send(Server.account.sign_in("bo@example.com", "a-password")) fails _
  })
}

test "a visitor can't sign up, is mailed nothing, and is told to ask for an invitation"
    with scenarios, test_tabs {
  play(() => {
    (_, tab, since) = (member("ann"), open_tab("/"), checkpoint())
    expect sign_up("ann+1", none) fails e and e.message == "You need an invitation to join."
    anonymous().send(Server.reset.send_link("ann+1@example.com"))
    wait(1m)
    expect since.outgoing_calls("MAIL").is_empty()
    expect not tab.is_visible("Create an account")
    expect tab.is_visible("New here? Ask the bar's staff for an invitation.")
  })
}
