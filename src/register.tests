import test_tabs { open_tab }
import server/scenarios { anonymous }
import ./account { sign_in_by_form }
import ./main { play }

test "a new server has no gates, and a visitor has to sign in" with scenarios, test_tabs {
  play(() => {
    expect anonymous().send(Server.register.list()) fails e and e.kind is :signed_out
    tab = open_tab("/")
    sign_in_by_form(tab, "admin", "a-password")
    expect tab.is_visible("No gates have been registered yet.")
  })
}
