// The example in README.md, step by step. Only the manager's address and password differ.
import test_tabs { css, open_tab }
import server/scenarios { checkpoint }
import ../helpers/accounts { mailed_code, sign_in_by_form }
import ../helpers/screens { royalties }
import ../main { play }

with scenarios, test_tabs

test "a newcomer gets from an empty planner to an approved discount, and sees what it earns" {
  play(() => {
    (tab, since) = (open_tab("/"), checkpoint())
    sign_in_by_form(tab, "manager", "a-password")

    tab.click("Try five made-up stores")
    tab.click("Invite an author")
    tab.type("Their name", "Rosa Linden")
    tab.type("Their email", "rosa@example.com")
    tab.click("Invite")

    tab.visit("/reset#{mailed_code("rosa", since)}")
    tab.type("Password", "another-password")
    tab.click("Set password")
    tab.click("Sign in with it")
    sign_in_by_form(tab, "rosa", "another-password")

    tab.click("Add your first book")
    tab.type("Title", "The Duke's Last Waltz")
    tab.type("Regular price", "4.99")
    tab.click("Add book")
    expect royalties(tab) == ["$3.49", "$2.61", "$3.49", "$3.49", "$3.24"]

    tab.click("Propose a discount")
    tab.type("Sale price", "0.99")
    tab.click("Orchard")
    expect tab.is_visible("Try $2.99")
    tab.click("Send for approval")

    tab.click("Sign out")
    sign_in_by_form(tab, "manager", "a-password")
    tab.click(css("nav a[href='/discounts']"))
    tab.click("The Duke's Last Waltz")
    tab.click("Approve")

    tab.click("The Duke's Last Waltz")
    expect tab.texts(css(".when .badge")) == ["Approved"]
    expect tab.texts(css(".earnings tbody tr")) == [
      "Orchard Discounted here $0.99 70% $0.69 −$2.80 5.1×",
      "Paperlark Regular price $4.99 52.5% $2.61 – –",
      "Riverbend Matches Orchard $0.99 35% $0.34 −$3.15 10.3×",
      "Kestrel Matches Orchard via Riverbend $0.99 45% $0.44 −$3.05 8.0×",
      "Nightstand Matches Orchard via Riverbend, then Kestrel $0.99 40% $0.39 −$2.85 8.4×",
    ]
  })
}
