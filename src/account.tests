import test_tabs { open_tab }
import server/scenarios { anonymous }
import ./helpers/accounts { joined, sign_in_by_form, signed_in }
import ./main { play }
import ./people

test "signing in takes the right password, which its owner can change" with scenarios, test_tabs {
  play(() => {
    (_, tab) = (joined("ann"), open_tab("/"))
    sign_in_by_form(tab, "ann", "a-wrong-one")
    expect tab.is_visible("Those details don't match an account.")
    sign_in_by_form(tab, "ann", "a-password")
    tab.visit("/account")
    tab.type("Current password", "a-password")
    tab.type("New password", "another-password")
    tab.click("Change password")
    expect tab.is_visible("Your password has been changed.")
  })
}

test "nobody joins without an invitation" with scenarios {
  code = each("null", `""`, `"k7qm-2x9d-ht4b"`)
  play(() => {
    body = `{"name":"bo","email":"bo@example.com","password":"a-password","code":` + code + `}`
    reply = anonymous().post("/_calls/account/join", body)
    expect reply.status() == 403 and reply.text_at("message") == "You need an invitation to join."
    expect anonymous().send(Server.account.sign_in("bo@example.com", "a-password")) fails _
  })
}

test "someone changes the name that others see" with scenarios, test_tabs {
  play(() => {
    manager = signed_in("manager")
    tab = manager.open_tab("/account")
    tab.type("Your name", "Mara Quill")
    tab.click("Save name")
    expect manager.send(Server.people.list())[0].name == "Mara Quill"
  })
}
