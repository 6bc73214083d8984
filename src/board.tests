import test_tabs { open_tab }
import server/scenarios
import ./main { play }
import ./people { doctor }

test "a doctor is told when nothing is posted, and a visitor is asked to sign in"
    with scenarios, test_tabs {
  play(() => {
    expect doctor("Ann").open_tab("/weeks").is_visible("No weeks have been posted yet.")
    expect open_tab("/weeks", browser: "phone").is_visible("Sign in")
  })
}
