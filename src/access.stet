// Who may see and do what. Queries and mutations get their rows from these functions, and don't
// test the user themselves.
import calls
import server/backend { Staff }
import ../share/catalog { Store }
import ./state { SavedStore, State }

// Everyone who is signed in may read every store's terms. The oldest store comes first.
pub fn stores(db: State) -> List<Store> {
  db.stores.all().map(row => shown_store(row.key(), row.value()))
}

pub fn store_to_change(db: State, _manager: Staff, id: Str) -> Store {
  shown_store(id, db.stores.get(id) else fail calls.not_found("That store has been removed."))
}

fn shown_store(id: Str, saved: SavedStore) -> Store {
  Store { id, name: saved.name, bands: saved.bands, rivals: saved.rivals }
}
