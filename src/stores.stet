// The stores that sell the books.
import server/backend { User }
import ./access
import ./state { State }

pub data Store { key id: Text, name: Text }

export query list(user: User, db: State) -> List<Store> {
  access.stores(db, user).map(((id, saved)) => Store { id, name: saved.name })
}
