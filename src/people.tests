import sim
import tasks
import test_tabs
import server/scenarios { anonymous, checkpoint }
import ./helpers/accounts { id_of, invited, mailed_code, signed_in }
import ./main { play }
import ./people
import ./reset

test "a manager invites another, changes their role, and disables them" with scenarios, test_tabs {
  play(() => {
    (office, since) = (signed_in("manager").open_tab("/"), checkpoint())
    office.click("People")
    office.type("Their name", "ann")
    office.type("Their email", "ann@example.com")
    office.type("Their role", "manager")
    office.click("Invite")
    anonymous().send(Server.reset.set_password(mailed_code("ann", since), "a-password"))

    ann = signed_in("ann")
    expect ann.send(Server.people.list()).size == 2
    office.click("Make ann@example.com author")
    expect ann.send(Server.people.list()) fails e and e.kind is :forbidden
    office.click("Make ann@example.com manager")
    office.click("Make them a manager")
    expect ann.send(Server.people.list()).size == 2
    office.click("Disable ann@example.com")
    expect ann.send(Server.people.list()) fails e and e.kind is :signed_out
  })
}

test "an author can't invite anyone, give a role or disable a manager" with scenarios {
  play(() => {
    ((ann, ann_id), manager_id) = (invited("ann"), id_of(signed_in("manager"), "manager"))
    inviting = Server.people.invite("cy", "cy@example.com", :author)
    expect ann.send(inviting) fails e and e.kind is :forbidden
    expect ann.send(Server.people.set_role(ann_id, :manager)) fails e and e.kind is :forbidden
    expect ann.send(Server.people.set_disabled(manager_id, true)) fails e and e.kind is :forbidden
  })
}

test "a manager can disable another, even the first, but not themselves" with scenarios {
  play(() => {
    ((ann, ann_id), first) = (invited("ann", :manager), signed_in("manager"))
    ann.send(Server.people.set_disabled(id_of(ann, "manager"), true))
    expect first.send(Server.people.list()) fails e and e.kind is :signed_out
    expect ann.send(Server.people.set_disabled(ann_id, true)) fails e and e.kind is :forbidden
  })
}

test "of two managers who remove each other at once, one is left" with scenarios {
  (delays, is_demotion) = ([1ms * each(0..3), 1ms * each(0..3)], each(true, false))
  play(() => {
    (ann, ann_id) = invited("ann", :manager)
    (managers, targets) = ([copy ann, signed_in("manager")], [id_of(ann, "manager"), ann_id])
    replies = simulate(only: [], () => tasks.map_index(2, who => {
      sim.sleep(delays[who])
      if is_demotion {
        managers[who].post_call(Server.people.set_role(targets[who], :author))
      } else {
        managers[who].post_call(Server.people.set_disabled(targets[who], true))
      }
    }))

    expect replies.count(reply => reply.status() < 300) == 1
    expect managers.count(it => it.post_call(Server.people.list()).status() == 200) == 1
  })
}
