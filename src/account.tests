import test_tabs { open_tab }
import server/scenarios { anonymous, checkpoint, wait }
import ./helpers { joined, sign_in_by_form, signed_in }
import ./main { play }
import ./people

test "signing in takes the right password, which its owner can change" with scenarios, test_tabs {
  play(() => {
    (_, tab) = (joined("ann"), open_tab("/"))
    sign_in_by_form(tab, "ann", "a-wrong-one")
    expect tab.is_visible("Those details don't match an account.")
    sign_in_by_form(tab, "ann", "a-password")
    tab.visit("/account")
    tab.type("Current password", "a-password")
    tab.type("New password", "another-password")
    tab.click("Change password")
    expect tab.is_visible("Your password has been changed.")
  })
}

// There's no such route, so Stet takes the caller for a page from an earlier release.
test "a direct call to join is refused, and makes no account" with scenarios {
  play(() => {
    (admin, since) = (signed_in("admin"), checkpoint())
    code = each("null", `""`, `"123456"`)
    body = `{"name":"bo","email":"bo@example.com","password":"a-password","code":CODE}`
    reply = anonymous().post("/_calls/account/join", body.replace("CODE", code))
    expect reply.status() == 400 and reply.text_at("kind") == "out_of_date"
    expect anonymous().send(Server.account.sign_in("bo@example.com", "a-password")) fails _
    expect admin.send(Server.people.list()).size == 1
    wait(1m)
    expect since.outgoing_calls("MAIL bo@example.com").is_empty()
  })
}

test "someone changes their own name" with scenarios, test_tabs {
  play(() => {
    tab = signed_in("admin").open_tab("/account")
    tab.type("Your name", "Olga Petrov")
    tab.click("Change name")
    expect tab.has_text(test_tabs.css(".who"), "Olga Petrov")
  })
}
