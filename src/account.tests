import test_tabs { open_tab }
import server/scenarios { anonymous, checkpoint, wait }
import ./main { play }
import ./people
import ./helpers/accounts { invited, signed_in }
import ./helpers/tabs { sign_in_by_form }

test "signing in takes the right password, which its owner can change" with scenarios, test_tabs {
  play(() => {
    (_, tab) = (invited("ann"), open_tab("/"))
    sign_in_by_form(tab, "ann", "a-wrong-one")
    expect tab.is_visible("Those details don't match an account.")
    sign_in_by_form(tab, "ann", "a-password")
    tab.visit("/account")
    tab.type("Current password", "a-password")
    tab.type("New password", "another-password")
    tab.click("Change password")
    expect tab.is_visible("Your password has been changed.")
  })
}

test "a stranger is told to ask for an invitation, and can't join" with scenarios, test_tabs {
  code: Text? = each(none, "k7qm-2x9d-ht4b")
  play(() => {
    (admin, tab, since) = (signed_in("admin"), open_tab("/"), checkpoint())
    expect tab.is_visible("No account? Ask an admin to invite you.")
    expect not tab.is_visible("Create an account")

    reply = anonymous().post_call(Server.account.join("bo", "bo@example.com", "a-password", code))
    expect reply.status() == 403 and reply.contains("You need an invitation to join.")
    wait(1m)
    expect since.outgoing_calls("MAIL").is_empty()
    expect admin.send(Server.people.list()).map(it => it.name) == ["Admin"]
    expect anonymous().send(Server.account.sign_in("bo@example.com", "a-password")) fails _
  })
}
