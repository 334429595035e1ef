// All that someone may see, from which the page draws its calendars and charts.
import time { Date }
import server/backend { Now, User }
import ../share/catalog { Book, Store }
import ../share/discount { Discount }
import ./access
import ./roles
import ./state { State }
import ./today { today }

pub data Overview {
  today: Date,
  is_manager: Bool,
  stores: List<Store>,
  books: List<Book>,
  discounts: List<Discount>,
}

export query overview(user: User, db: State, now: Now) -> Overview {
  // The page works out every figure from these.
  claim if succeeds {
    access.are_the_stores(db, result.stores)
      and access.are_their_books(db, user, result.books)
      and access.are_their_discounts(db, user, result.discounts)
  }

  Overview {
    today: today(now),
    is_manager: roles.is_manager(user.role),
    stores: access.stores(db),
    books: access.books(db, user),
    discounts: access.discounts(db, user),
  }
}
