// A small agency for the scenes to play in. It has the example stores, where a price travels from
// Orchard or Paperlark to Riverbend, then to Kestrel, and then to Nightstand. Today is March 1,
// 2027.
import calls { Edit }
import server/scenarios { TestClient }
import ../../share/catalog { BookDetails }
import ../../share/days { date, march }
import ../../share/discount { Status }
import ../account
import ../books
import ../decisions
import ../reviews
import ../stores
import ./accounts { joined, signed_in }
import ./requests {
  approve_now, book_titled, discounts_of, edit_store, opened, propose, store_named,
}

pub data Studio {
  mara: TestClient,
  rosa: TestClient,
  duke: Text,         // $4.99 in every store
  winter: Text,       // $5.99 in every store but Riverbend
  duke_sale: Text,    // approved: $0.99 in Orchard, March 8 to 14
  winter_sale: Text,  // waiting: $1.99 in Orchard, March 18 to 24
}

pub fn open_studio() -> Studio {
  (mara, rosa, june) =
    (signed_in("manager"), author("rosa", "Rosa Linden"), author("june", "June Okafor"))
  _ = mara.send(Server.account.rename(Edit.of("Manager", "Mara Quill")))
  mara.send(Server.stores.add_examples())

  not_sold_in = [store_named(rosa, "Riverbend").id]
  duke = add(rosa, BookDetails {
    title: "The Duke's Last Waltz",
    series: "Ballroom Scandals, book 1",
    price: 4.99,
  })

  winter = add(rosa, BookDetails { title: "A Winter of Letters", price: 5.99, not_sold_in })
  harbor =
    add(rosa, BookDetails { title: "Harbor Lights", series: "Gull Point, book 2", price: 3.99 })
  boxed_set =
    add(rosa, BookDetails { title: "Scandals Complete", series: "Boxed set", price: 12.99 })
  cowboy = add(june, BookDetails { title: "Kiss of the Cowboy", price: 3.99 })

  duke_sale = propose(rosa, duke, 0.99, "Orchard", march(8), march(14))
  approve_now(mara, duke_sale)
  approve_now(mara, propose(rosa, duke, 2.99, "Paperlark", march(12), march(21)))
  approve_now(mara, propose(rosa, harbor, 1.99, "Kestrel", march(1), march(5)))
  giveaway = propose(rosa, duke, 0, "Riverbend", march(27), march(31))
  mara.send(Server.decisions.decline(opened(mara, giveaway), "Let's wait for book 2."))
  winter_sale =
    propose(rosa, winter, 1.99, "Orchard", march(18), march(24), note: "For the spring newsletter.")
  _ = propose(rosa, boxed_set, 9.99, "Riverbend", march(25), march(31))
  _ = propose(june, cowboy, 0.99, "Paperlark", march(10), march(12))
  Studio { mara, rosa, duke, winter, duke_sale, winter_sale }
}

// The same, once Mara has given Riverbend 3 days to go back up, Kestrel 2 and Nightstand 4.
pub fn open_slow_studio() -> Studio {
  studio = open_studio()
  edit_store(studio.mara, "Riverbend", form => { form.days_to_go_up = 3 })
  edit_store(studio.mara, "Kestrel", form => { form.days_to_go_up = 2 })
  edit_store(studio.mara, "Nightstand", form => { form.days_to_go_up = 4 })
  studio
}

pub fn Studio.add_rival(self, store: Str, rival: Str) {
  id = store_named(@mara, rival).id
  edit_store(@mara, store, form => form.rivals.push(id))
}

// Proposes a discount of the Duke for each day of April, which takes the list on to a second page.
pub fn Studio.fill_april(self) {
  for number in 1..=30 {
    day = date("2027-04-{number.zero_pad(2)}")
    _ = propose(@rosa, @duke, 3.99, "Orchard", day, day)
  }
}

pub fn Studio.first_discount_of(self, title: Str) -> Text {
  discounts_of(@mara, book_titled(@mara, title)).first()?.id else panic("{title} has no discount")
}

// The status and the number of history entries of the three that begin by waiting, in the list's
// order.
pub fn Studio.proposal_statuses(self) -> List<(Status, Int)> {
  ["Kiss of the Cowboy", "A Winter of Letters", "Scandals Complete"].map(title => {
    review = @mara.send(Server.reviews.one(@first_discount_of(title)))
    (review.discount.status, review.history.size)
  })
}

pub fn harbor_lights(user: TestClient) -> Text { book_titled(user, "Harbor Lights") }

fn author(login: Str, name: Str) -> TestClient {
  client = joined(login)
  _ = client.send(Server.account.rename(Edit.of(login, name)))
  client
}

fn add(owner: TestClient, details: BookDetails) -> Text { owner.send(Server.books.add(details)) }
