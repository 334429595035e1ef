import calls { Edit }
import test_tabs { BrowserTab, css }
import server/scenarios
import ../../share/days { march }
import ../account
import ../helpers/accounts { joined, signed_in }
import ../helpers/requests { approve_now, discounts_of, end_early, propose, reprice_book }
import ../helpers/studio { harbor_lights, open_slow_studio, open_studio }
import ../main { play }

with scenarios, test_tabs

// The first and last weekdays under each of a week's bars, where 1 is Monday.
fn spans(tab: BrowserTab, week: Int, part: Str = ".bar") -> List<(Int, Int)> {
  row = ".week:nth-child({week + 1})"
  whole = tab.bounding_box(css(row))
  tab.bounding_boxes(css("{row} {part}")).map(bar => {
    (left, right) = ((bar.x - whole.x) / whole.width, (bar.x + bar.width - whole.x) / whole.width)
    ((left * 7.0).round().to_int_clamped(0, 7) + 1, (right * 7.0).round().to_int_clamped(0, 7))
  })
}

test "the calendar lays an author's approved and waiting discounts across their days" {
  play(() => {
    tab = open_studio().rosa.open_tab("/")
    expect tab.texts(css("h1")) == ["March 2027"] and tab.count(css(".week")) == 5
    expect tab.texts(css("a.bar:not(.waiting)")) == [
      "$1.99 Harbor Lights",
      "$0.99 The Duke's Last Waltz",
      "$2.99 The Duke's Last Waltz",
      "$2.99 The Duke's Last Waltz",
    ]
    expect tab.texts(css("a.bar.waiting")) == [
      "$1.99 A Winter of Letters",
      "$1.99 A Winter of Letters",
      "$9.99 Scandals Complete",
      "$9.99 Scandals Complete",
    ]
    expect spans(tab, 1) == [(1, 5)] and spans(tab, 2) == [(1, 7), (5, 7)]
    expect spans(tab, 4) == [(1, 3), (4, 7)] and spans(tab, 5) == [(1, 3)]

    // May 2027 begins on a Saturday and ends on a Monday.
    tab.click("Next month")
    tab.click("Next month")
    expect tab.count(css(".week")) == 6 and tab.count(css("a.bar")) == 0
    expect tab.texts(css(".week:nth-child(2) button")) == ["26", "27", "28", "29", "30", "1", "2"]
  })
}

test "a bar covers a lone Sunday or Monday, and stops where its discount was ended early" {
  play(() => {
    studio = open_studio()
    _ = propose(studio.rosa, studio.winter, 0.99, "Orchard", march(7), march(8))
    all_month = propose(studio.rosa, studio.duke, 3.99, "Orchard", march(1), march(31))
    approve_now(studio.mara, all_month)
    end_early(studio.rosa, all_month)

    tab = studio.rosa.open_tab("/")
    expect spans(tab, 1).sorted() == [(1, 1), (1, 5), (7, 7)]
    expect spans(tab, 2) == [(1, 1), (1, 7), (5, 7)]
  })
}

test "a bar has a tail through its last lingering day, and none if it lingers nowhere" {
  play(() => {
    studio = open_slow_studio()
    approve_now(studio.mara, studio.winter_sale)
    tab = studio.rosa.open_tab("/")
    expect spans(tab, 1, part: ".own-days") == [(1, 5)] and spans(tab, 1, part: ".tail") == [(6, 7)]
    expect spans(tab, 2, part: ".own-days") == [(1, 7), (5, 7)]
      and spans(tab, 2, part: ".tail") == [(1, 2)]

    // The Duke's two linger until March 23 and 30, and A Winter of Letters ends on March 24.
    expect spans(tab, 4, part: ".own-days") == [(1, 3), (4, 7)]
    expect spans(tab, 4, part: ".tail") == [(1, 2), (1, 7)]
    expect tab.texts(css(".week:nth-child(6) .tail")).first() == "$2.99 The Duke's Last Waltz"
    expect tab.attribute(css(".week:nth-child(2) .bar"), "aria-label")
      == "Harbor Lights: $1.99 in Kestrel, Mar 1 – Mar 5. Running. Lingers until Mar 9."
    expect tab.has_text(css(".key"), "Its price lingers in some stores")
  })
}

test "a tail goes on into the next month, even for a discount that's waiting" {
  play(() => {
    studio = open_slow_studio()
    id = propose(studio.rosa, studio.duke, 3.99, "Orchard", march(28), march(29))
    (tab, tail) = (studio.rosa.open_tab("/?day=2027-04-01"), `[href$="` + id + `"] .tail`)
    expect spans(tab, 1, part: tail) == [(2, 7)] and spans(tab, 2, part: tail) == [(1, 3)]
    expect tab.count(css(tail)) == 2
  })
}

test "a tail follows a discount that's ended early, and goes if the regular price is no higher" {
  play(() => {
    rosa = open_slow_studio().rosa
    harbor = harbor_lights(rosa)
    scenarios.move_clock(48h)
    end_early(rosa, discounts_of(rosa, harbor)[0].id)
    scenarios.move_clock(24h)
    tab = rosa.open_tab("/")
    expect spans(tab, 1, part: ".own-days") == [(1, 3)] and spans(tab, 1, part: ".tail") == [(4, 7)]
    expect tab.count(css(".week:nth-child(3) .tail")) == 0

    reprice_book(rosa, harbor, 1.99)
    tab.reload()
    expect spans(tab, 1) == [(1, 3)]
  })
}

test "a chosen day shows what each book on sale earns in every store" {
  play(() => {
    tab = open_studio().rosa.open_tab("/")
    expect tab.texts(css(".on-sale h3")) == ["Harbor Lights"]
    expect tab.texts(css(".on-sale li")) == [
      "Orchard Regular price $2.79 70% of $3.99",
      "Paperlark Regular price $2.09 52.5% of $3.99",
      "Riverbend Regular price $2.79 70% of $3.99",
      "Kestrel Discounted here $1.39 70% of $1.99",
      "Nightstand Matches Kestrel $0.79 40% of $1.99",
    ]

    tab.click("March 26, 2027")
    expect tab.is_visible("Every book is at its regular price.")
    tab.click("Count waiting discounts")
    expect tab.texts(css(".on-sale .royalty")) == ["$9.09", "$6.81", "$6.99", "$6.99", "$6.49"]
    tab.click("Start a discount on this day")
    expect tab.value("First day") == "2027-03-26"
  })
}

test "a manager sees every author's discounts, or just one's" {
  play(() => {
    tab = open_studio().mara.open_tab("/")
    expect tab.count(css("a.bar")) == 9
    tab.type("Author", "June Okafor")
    expect tab.texts(css("a.bar")) == ["$0.99 Kiss of the Cowboy"]
    expect tab.is_visible("Every book is at its regular price.")
  })
}

test "a manager's calendar stays on an author who changes her name" {
  play(() => {
    studio = open_studio()
    tab = studio.mara.open_tab("/")
    tab.type("Author", "Rosa Linden")
    _ = studio.rosa.send(Server.account.rename(Edit.of("Rosa Linden", "Rosa Vale")))
    scenarios.wait(5s)
    expect tab.count(css("a.bar")) == 8 and tab.texts(css(".on-sale h3")) == ["Harbor Lights"]
  })
}

test "each author is one choice, which shows just her books, whatever anyone is called" {
  (before, after) = (each("Rosa Linden", "Ann"), each("Rosa Linden", "Zoe"))
  play(() => {
    (studio, june) = (open_studio(), signed_in("june"))
    _ = june.send(Server.account.rename(Edit.of("June Okafor", before)))
    (tab, choices) = (studio.mara.open_tab("/"), "select.author option")
    expect tab.count(css(choices)) == 3

    // Authors who share a name are listed in the order of their first books.
    place = if before == "Ann" { 2 } else { 3 }
    tab.type("Author", tab.attribute(css("{choices}:nth-child({place})"), "value") else "")
    expect tab.texts(css("a.bar")) == ["$0.99 Kiss of the Cowboy"]
    _ = june.send(Server.account.rename(Edit.of(before, after)))
    scenarios.wait(5s)
    expect tab.texts(css("a.bar")) == ["$0.99 Kiss of the Cowboy"]
  })
}

test "a new planner tells each person where to begin" {
  play(() => {
    office = signed_in("manager").open_tab("/")
    office.click("Try five made-up stores")
    expect office.is_visible("Invite an author")
    expect joined("ann").open_tab("/").is_visible("Add your first book")
  })
}

test "the calendar can go to either end of time" {
  play(() => {
    tab = open_studio().rosa.open_tab("/?day={each("0000-01-01", "9999-12-31")}")
    tab.click(each("Previous month", "Next month"))
    expect tab.count(css(".week")) >= 4
  })
}
