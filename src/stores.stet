// The stores' terms, which everyone reads and only a manager changes.
import calls { Edit, Seen }
import time { Date }
import unicode
import server/backend { Staff, Tx, User }
import ../share/catalog { DaysToGoUp, known_ids, Store, StoreName }
import ../share/money { dollars, Percent, Price }
import ../share/royalty { Band, Bands }
import ./access
import ./discount_rules { is_open }
import ./state { SavedStore, State }
import ./today { today }

// A store's terms as the manager enters them. The first band always starts at $0.00, so it's only a
// percentage, and the others may come in any order.
pub data StoreForm {
  name: StoreName,
  base_percent: Percent,
  higher_bands: List<BandRow> = [],
  rivals: List<Text> = [],
  days_to_go_up: DaysToGoUp = 0,
}

// `id` only tells a form's rows apart, and isn't saved.
pub data BandRow { key id: Int, from: Price, percent: Percent }

export query list(_user: User, db: State) -> List<Store> { access.stores(db) }

pub data StoreToEdit { store: Store, form: StoreForm }

export query to_edit(manager: Staff, db: State, id: Text) -> StoreToEdit {
  store = access.store_to_change(db, manager, id)
  StoreToEdit { form: form_of(store), store }
}

export mutation add(_manager: Staff, edit db: State, edit tx: Tx, entered: StoreForm) -> Text {
  id = tx.new_id()
  save(edit db, id, entered)
  id
}

// Made-up stores, for a manager who wants to look around before entering real ones.
export mutation add_examples(manager: Staff, edit db: State, edit tx: Tx) {
  if db.stores.size() > 0 {
    fail calls.invalid("There are stores already, so no examples were added.")
  }

  orchard = add(manager, edit db, edit tx, example("Orchard", 70, [], []))
  paperlark = add(manager, edit db, edit tx, example("Paperlark", 52.5, [], []))
  riverbend = add(
    manager,
    edit db,
    edit tx,
    example("Riverbend", 35, [(2.99, 70), (10, 35)], [orchard, paperlark]),
  )
  kestrel = add(manager, edit db, edit tx, example("Kestrel", 45, [(1.99, 70)], [riverbend]))
  _ = add(manager, edit db, edit tx, example("Nightstand", 40, [(2.99, 65)], [kestrel]))
}

fn example(
  name: StoreName,
  base_percent: Percent,
  bands: [(Price, Percent)],
  rivals: List<Text>,
) -> StoreForm {
  higher_bands = bands.map(((from, percent)) => BandRow { id: from.units, from, percent })
  StoreForm { name, base_percent, higher_bands, rivals }
}

export mutation update(
  manager: Staff,
  edit db: State,
  id: Text,
  change: Edit<StoreForm>,
) -> StoreForm {
  save(edit db, id, change.over(form_of(access.store_to_change(db, manager, id))))
  form_of(access.store_to_change(db, manager, id))
}

export mutation remove(manager: Staff, edit db: State, edit tx: Tx, seen: Seen<Store>) {
  id = seen.value.id
  seen.check_unchanged(access.store_to_change(db, manager, id))
  check_no_open_discount(db, manager, id, today(tx.now))
  db.stores.remove(id)
  for other_id in db.stores.all().keys() {
    invariant every other: Text {
      if other != id and old db.stores.row(other) is not none { db.stores.row(other) is not none }
    }

    _ = db.stores.update(other_id, other => other.rivals.retain(rival => rival != id))
  }
}

fn check_no_open_discount(db: State, manager: Staff, store_id: Text, day: Date) {
  claim if succeeds {
    every id: Text {
      if db.discount_at(id) is some(saved) and is_open(saved, day) {
        not saved.terms.stores.has(store_id)
      }
    }
  }

  discounts = access.all_discounts(db, manager)
  if discounts.any(it => it.stage(day).is_open() and it.terms.stores.has(store_id)) {
    fail calls.invalid(
      "This store has a discount that's waiting, approved or running, so it has to stay for now."
    )
  }
}

fn form_of(store: Store) -> StoreForm {
  StoreForm {
    name: store.name,
    base_percent: store.bands[0].percent,
    higher_bands: store.bands[1..].map(band => BandRow {
      id: band.from.units,
      from: band.from,
      percent: band.percent,
    }),
    rivals: store.rivals,
    days_to_go_up: store.days_to_go_up,
  }
}

fn save(edit db: State, id: Str, entered: StoreForm) {
  others = access.stores(db).filter(store => store.id != id)
  if others.any(store => unicode.name_key(store.name) == unicode.name_key(entered.name)) {
    fail calls.invalid("There's already a store with that name.", field: "name")
  }

  // A rival that was removed while the form was open is left out, as its removal would have done.
  rivals = known_ids(others, entered.rivals)
  db.stores.put(id, SavedStore {
    name: entered.name,
    bands: bands_of(entered),
    rivals,
    days_to_go_up: entered.days_to_go_up,
  })
}

fn bands_of(entered: StoreForm) -> Bands {
  var bands: List<Band> = [Band { from: 0, percent: entered.base_percent }]
  for position, row in entered.higher_bands {
    if bands.any(band => band.from == row.from) {
      fail calls.invalid(
        "Another band already starts at {dollars(row.from)}.",
        field: "higher_bands[{position}].from",
      )
    }

    bands.push(Band { from: row.from, percent: row.percent })
  }

  bands.sorted_by(band => band.from)
}
