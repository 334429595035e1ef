// Who may see and do what. Queries and mutations get their rows from these functions, and don't
// test the user themselves.
import server/backend { User }
import ./state { SavedStore, State }

// Everyone who is signed in may read every store's terms. They come by id, oldest first.
pub fn stores(db: State, _user: User) -> List<(Text, SavedStore)> { db.stores.all().to_list() }
