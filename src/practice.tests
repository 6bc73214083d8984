import test_tabs { css, open_tab }
import server/scenarios { anonymous, wait }
import ./helpers { doctor, manager, post_season, reserve, signed_in, writing_notes }
import ./main { play }
import ./season { march, march_hard, skip_to }
import ./stays

with scenarios, test_tabs

test "islanders see the island's name and the surgery's number, but not the cottage's notes" {
  play(() => {
    office = manager().open_tab("/practice")
    office.type("Island's name", "Torsay")
    office.type("Surgery's phone number", "Ask Dr Munro")
    office.type("Cottage and travel notes", "The key safe is 4821.")
    office.click("Save")
    expect office.is_visible("Enter a phone number, such as 01632 960123.")
    office.type("Surgery's phone number", "01632 960 555")
    office.click("Save")

    tab = open_tab("/", browser: "shop")
    expect tab.texts(css("h1")) == ["No visiting doctor on Torsay this week"]
    expect tab.attribute("01632 960 555", "href") == "tel:01632960555"
    expect not tab.received_text().contains("key safe")
  })
}

test "a doctor sees the cottage's notes from reserving a week until it ends" {
  play(() => {
    (mo, ann) = (post_season(), doctor("Ann"))
    _ = mo.send(writing_notes("The key safe is 4821."))
    expect ann.send(Server.stays.mine()).cottage_notes is none
    ann.send(reserve(march_hard))
    tab = ann.open_tab("/my-weeks")
    expect tab.is_visible("The key safe is 4821.")
    tab.close()
    skip_to(march(21))
    expect signed_in("Ann").send(Server.stays.mine()).cottage_notes is not none
    skip_to(march(22))
    expect signed_in("Ann").send(Server.stays.mine()).cottage_notes is none
  })
}

test "only a manager edits the practice's details" {
  play(() => {
    expect doctor("Ann").send(writing_notes("Hello")) fails e and e.kind is :forbidden
    expect anonymous().send(writing_notes("Hello")) fails e and e.kind is :signed_out
  })
}
