// Scenes get their users from `signed_in`, and from people.tests.
import test_tabs { BrowserTab, css, open_tab }
import server/scenarios { Checkpoint, TestClient, anonymous, as_user, becomes_true, last_as_reply }
import ./helpers { doctor, sign_in_by_form }
import ./main { play }

test "signing in takes the right password, which its owner can change" with scenarios, test_tabs {
  play(() => {
    (_, tab) = (doctor("ann"), open_tab("/weeks"))
    sign_in_by_form(tab, "ann", "a-wrong-one")
    expect tab.is_visible("Those details don't match an account.")
    sign_in_by_form(tab, "ann", "a-password")
    tab.visit("/account")
    tab.type("Current password", "a-password")
    tab.type("New password", "another-password")
    tab.click("Change password")
    expect tab.is_visible("Your password has been changed.")
  })
}

test "a doctor changes their name, but not to a blank" with scenarios, test_tabs {
  play(() => {
    ann = doctor("Ann")
    tab = ann.open_tab("/account")
    tab.type(css("[autocomplete=name]"), " ")
    tab.click("Save name")
    expect tab.is_visible("Enter a name of up to 100 characters.")
    tab.type(css("[autocomplete=name]"), "Dr Ann Munro")
    tab.click("Save name")
    expect ann.send(Server.account.my_name()) == "Dr Ann Munro"
  })
}
