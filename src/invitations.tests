// What becomes of a manager's invitations when they stop being one.
import sim
import tasks
import server/scenarios { anonymous, checkpoint, kill, start, TestClient, wait }
import ./account
import ./helpers/accounts { id_of, invited, mailed_code, signed_in }
import ./main { play }
import ./people
import ./reset
import ./roles { Role }

with scenarios

// Returns the code in the invitation's link.
fn send_invitation(manager: TestClient, name: Str, role: Role = :author) -> Text {
  since = checkpoint()
  manager.send(Server.people.invite(name, "{name}@example.com", role))
  mailed_code(name, since)
}

fn joins_with(code: Str) -> Bool {
  anonymous().post_call(Server.reset.set_password(code, "a-password")).status() < 300
}

fn names(manager: TestClient) -> List<Text> {
  manager.send(Server.people.list()).map(person => copy person.name).sorted()
}

pub type Removal = disabling | demotion

fn set_removed(manager: TestClient, id: Str, removal: Removal, is_removed: Bool) {
  match removal {
    :disabling => manager.send(Server.people.set_disabled(id, is_removed))
    :demotion =>
      manager.send(Server.people.set_role(id, if is_removed { :author } else { :manager }))
  }
}

test "a removed manager's invitations are deleted, and don't come back with the manager" {
  removal = each(Removal.disabling, Removal.demotion)
  play(() => {
    (mara, (ann, ann_id)) = (signed_in("manager"), invited("ann", :manager))
    bos_code = send_invitation(ann, "bo", :manager)
    _ = send_invitation(ann, "cy")
    expect joins_with(send_invitation(ann, "dee"))
    cys_code = send_invitation(mara, "cy")

    set_removed(mara, ann_id, removal, true)
    expect not joins_with(bos_code)
    expect names(mara) == ["Manager", "ann", "cy", "dee"]
    expect joins_with(cys_code)
    expect signed_in("dee").send(Server.account.me()).name == "dee"

    set_removed(mara, ann_id, removal, false)
    expect not joins_with(bos_code)
  })
}

test "an invitation that has run out, or whose guest is disabled, goes with its sender too" {
  play(() => {
    (_, ann_id) = invited("ann", :manager)
    _ = send_invitation(signed_in("ann"), "bo", :manager)
    wait(192h)
    mara = signed_in("manager")
    _ = send_invitation(signed_in("ann"), "cy")
    mara.send(Server.people.set_disabled(id_of(mara, "cy"), true))

    mara.send(Server.people.set_role(ann_id, :manager))
    expect names(mara) == ["Manager", "ann", "bo", "cy"]
    set_removed(mara, ann_id, each(Removal.disabling, Removal.demotion), true)
    expect names(mara) == ["Manager", "ann"]
  })
}

// There are two managers who come and go, and two people whom they invite.
pub type Who = Int where 0 <= it <= 1

type Step =
  | invite(sender: Who, guest: Who, role: Role)
  | remove(Who, Removal)
  | restore(Who)
  | delete(guest: Who)
  | join(guest: Who)
  | crash

// `sender` is none once the invitation should be gone.
data Guest { name: Text, sender: Who? = none, code: Text = "" }

test "a link works just if whoever last sent it has been a manager ever since" (steps: [Step; 12]) {
  set_time_limit(2m)
  play(() => {
    (mara, logins) = (signed_in("manager"), ["ann", "max"])
    var managers = logins.map(login => invited(login, :manager)), is_active = [true, true]
    var guests = ["bo", "cy"].map(name => Guest { name })
    var members: List<Text> = ["Manager", "ann", "max"]
    for who in 0..2 {
      guests[who].code = send_invitation(managers[who].0, guests[who].name)
      guests[who].sender = who
    }

    for number, step in steps[..] + [Step.join(0), Step.join(1)] {
      match step {
        :invite(sender, guest, role) => if is_active[sender] {
          guests[guest].code = send_invitation(managers[sender].0, guests[guest].name, role)
          guests[guest].sender = sender
        }
        :remove(who, removal) => {
          set_removed(mara, managers[who].1, removal, true)
          is_active[who] = false
          for edit guest in guests {
            if guest.sender == who { guest.sender = none }
          }
        }
        :restore(who) => {
          for removal in Removal.all { set_removed(mara, managers[who].1, removal, false) }
          managers[who].0 = signed_in(logins[who])
          is_active[who] = true
        }
        :delete(guest) => if guests[guest].sender.take() is not none {
          mara.send(Server.people.withdraw(id_of(mara, guests[guest].name)))
        }
        :join(guest) => {
          expect joins_with(guests[guest].code) == (guests[guest].sender is not none)
          if guests[guest].sender is not none {
            members.push(guests[guest].name)
            guests[guest] = Guest { name: "guest{number}" }
          }
        }
        :crash => {
          kill()
          start([])
        }
      }

      pending = guests.filter(guest => guest.sender is not none).map(guest => copy guest.name)
      expect names(mara) == (members + pending).sorted()
    }
  })
}

test "no invitation is left by a manager who sends one just as they're removed" {
  (delays, removal) =
    ([1ms * each(0..3), 1ms * each(0..3)], each(Removal.disabling, Removal.demotion))
  play(() => {
    (mara, (ann, ann_id)) = (signed_in("manager"), invited("ann", :manager))
    _ = simulate(only: [], () => tasks.map_index(2, who => {
      sim.sleep(delays[who])
      if who == 0 {
        _ = ann.post_call(Server.people.invite("bo", "bo@example.com", :manager))
      } else {
        set_removed(mara, ann_id, removal, true)
      }
    }))

    expect names(mara) == ["Manager", "ann"]
  })
}

test "someone who joins just as their sender is removed is either in or gone" {
  (delays, removal) =
    ([1ms * each(0..3), 1ms * each(0..3)], each(Removal.disabling, Removal.demotion))
  play(() => {
    (mara, (ann, ann_id)) = (signed_in("manager"), invited("ann", :manager))
    code = send_invitation(ann, "bo")
    outcomes = simulate(only: [], () => tasks.map_index(2, who => {
      sim.sleep(delays[who])
      if who == 0 { return joins_with(code) }
      set_removed(mara, ann_id, removal, true)
      true
    }))

    expect names(mara).has("bo") == outcomes[0]
  })
}
