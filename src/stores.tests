import server/scenarios { anonymous }
import ./helpers/accounts { joined, signed_in }
import ./helpers/requests { edit_store, store_named }
import ./main { play }

with scenarios

fn flat(name: StoreName, percent: Percent, rivals: List<Text> = []) -> StoreForm {
  StoreForm { name, base_percent: percent, rivals }
}

test "bands are saved in order, and two can't start at the same price" {
  play(() => {
    manager = signed_in("manager")
    (high, middle) =
      (BandRow { id: 1, from: 10, percent: 40 }, BandRow { id: 2, from: 2.99, percent: 70 })
    _ = manager.send(Server.stores.add(StoreForm {
      ..flat("River", 35),
      higher_bands: [high, middle],
    }))

    expect store_named(joined("ann"), "River").bands == [
      Band { from: 0, percent: 35 },
      Band { from: 2.99, percent: 70 },
      Band { from: 10, percent: 40 },
    ]

    repeated = BandRow { id: 3, from: each(0, 10), percent: 50 }
    adding = Server.stores.add(StoreForm { ..flat("Lake", 35), higher_bands: [high, repeated] })
    expect manager.send(adding) fails e
      and e.message == "Another band already starts at ${repeated.from}."
  })
}

test "two stores can't share a name, however it's typed" {
  play(() => {
    manager = signed_in("manager")
    _ = manager.send(Server.stores.add(flat("River", 35)))
    expect manager.send(Server.stores.add(flat(" RIVER ", 70))) fails e
      and e.message == "There's already a store with that name."
  })
}

test "a store matches only other stores, and stops matching one that's removed" {
  play(() => {
    manager = signed_in("manager")
    river = manager.send(Server.stores.add(flat("River", 35)))
    lake = manager.send(Server.stores.add(flat("Lake", 70)))
    change =
      Edit.of(flat("Lake", 70), flat("Lake", 70, [copy lake, copy river, "gone", copy river]))
    expect manager.send(Server.stores.update(lake, change)).rivals == [river]

    manager.send(Server.stores.remove(Seen.of(store_named(manager, "River"))))
    expect store_named(manager, "Lake").rivals.is_empty()
  })
}

test "a manager whose screen is out of date can't overwrite or remove a store" {
  play(() => {
    manager = signed_in("manager")
    id = manager.send(Server.stores.add(flat("River", 35)))
    as_it_was = store_named(manager, "River")
    _ = manager.send(Server.stores.update(id, Edit.of(flat("River", 35), flat("River", 70))))

    late = Server.stores.update(id, Edit.of(flat("River", 35), flat("River", 50)))
    expect manager.send(late) fails e and e.code == "changed_elsewhere"
    expect manager.send(Server.stores.remove(Seen.of(as_it_was))) fails e
      and e.code == "changed_elsewhere"
    expect store_named(manager, "River").bands[0].percent == 70
  })
}

test "an author can't change a store, and a visitor can't see one" {
  play(() => {
    id = signed_in("manager").send(Server.stores.add(flat("River", 35)))
    ann = joined("ann")
    raise = Server.stores.update(id, Edit.of(flat("River", 35), flat("River", 100)))
    expect ann.send(raise) fails e and e.kind is :forbidden
    slower = Edit.of(flat("River", 35), StoreForm { ..flat("River", 35), days_to_go_up: 3 })
    expect ann.send(Server.stores.update(id, slower)) fails e and e.kind is :forbidden
    expect ann.send(Server.stores.add(flat("Lake", 100))) fails e and e.kind is :forbidden
    expect ann.send(Server.stores.remove(Seen.of(store_named(ann, "River")))) fails e
      and e.kind is :forbidden
    expect anonymous().send(Server.stores.list()) fails e and e.kind is :signed_out
  })
}

test "the example stores are added once, by a manager, and only where there are no others" {
  play(() => {
    (manager, ann) = (signed_in("manager"), joined("ann"))
    expect ann.send(Server.stores.add_examples()) fails e and e.kind is :forbidden
    if each(true, false) {
      manager.send(Server.stores.add_examples())
    } else {
      _ = manager.send(Server.stores.add(flat("River", 35)))
    }

    stores = ann.send(Server.stores.list())
    expect manager.send(Server.stores.add_examples()) fails e
      and e.message == "There are stores already, so no examples were added."
    expect ann.send(Server.stores.list()) == stores
  })
}

test "a store's days start at 0, and last through a change to its other terms" {
  play(() => {
    manager = signed_in("manager")
    manager.send(Server.stores.add_examples())
    edit_store(manager, "Kestrel", form => { form.days_to_go_up = 30 })
    edit_store(manager, "Kestrel", form => { form.base_percent = 50 })
    manager.send(Server.stores.remove(Seen.of(store_named(manager, "Riverbend"))))
    expect joined("ann").send(Server.stores.list()).map(it => it.days_to_go_up) == [0, 0, 30, 0]
  })
}

test "the server refuses any days but a whole number from 0 to 30" {
  (days, is_valid) = each(("-1", false), ("1.5", false), ("31", false), ("0", true), ("30", true))
  play(() => {
    manager = signed_in("manager")
    var adding =
      manager.new_call(Server.stores.add(StoreForm { ..flat("River", 35), days_to_go_up: 7 }))
    adding.body = adding.body.replace(`"days_to_go_up":7`, `"days_to_go_up":` + days)
    expect adding.send().status() == if is_valid { 200 } else { 400 }
    expect manager.send(Server.stores.list()).map(it => "{it.days_to_go_up}")
      == if is_valid { [Text(days)] } else { [] }
  })
}
