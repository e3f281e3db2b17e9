import test_tabs { open_tab }
import server/scenarios { anonymous }
import ./account { join_by_form }
import ./main { play }

with scenarios

test "the book opens once a visitor has joined, and a sign-out closes every tab" with test_tabs {
  play(() => {
    expect anonymous().send(Server.book.in_use()) fails e and e.kind is :signed_out
    tab = open_tab("/")
    join_by_form(tab, "dina")
    expect tab.is_visible("No signals have been approved yet.")
    open_tab("/").click("Sign out")
    expect tab.is_visible("Sign in") and not tab.is_visible("The book")
  })
}
