import test_tabs { css, open_tab }
import server/scenarios
import ./main { play }
import ./scenes { first_supervisor, invited, sign_in_by_form }

test "signing in takes the right password, which its owner can change" with scenarios, test_tabs {
  play(() => {
    (_, tab) = (invited("ann"), open_tab("/"))
    expect tab.texts(css("main .wordmark, main h1")) == ["Whose Turn", "Welcome"]
    sign_in_by_form(tab, "ann", "a-wrong-one")
    expect tab.is_visible("Those details don't match an account.")
    sign_in_by_form(tab, "ann", "a-password")
    tab.visit("/account")
    tab.type("Current password", "a-password")
    tab.type("New password", "another-password")
    tab.click("Change password")
    expect tab.is_visible("Your password has been changed.")
  })
}

test "someone changes the name that the team sees" with scenarios, test_tabs {
  play(() => {
    tab = first_supervisor().open_tab("/account")
    tab.type("Name", "Sue Okafor")
    tab.click("Save name")
    expect tab.has_text(css(".account"), "Sue Okafor")
  })
}
