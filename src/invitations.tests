// What becomes of a manager's invitations when they stop being one.
import server/scenarios { anonymous, checkpoint, TestClient }
import ./account { mailed_code, signed_in }
import ./main { play }
import ./people { id_of, invited }
import ./reset
import ./roles { Role }

with scenarios

// Returns the code in the invitation's link.
fn send_invitation(manager: TestClient, name: Str, role: Role = :author) -> Text {
  since = checkpoint()
  manager.send(Server.people.invite(name, "{name}@example.com", role))
  mailed_code(name, since)
}

fn joins_with(code: Str) -> Bool {
  anonymous().post_call(Server.reset.set_password(code, "a-password")).status() < 300
}

fn names(manager: TestClient) -> List<Text> {
  manager.send(Server.people.list()).map(person => copy person.name).sorted()
}

pub type Removal = disabling | demotion

fn set_removed(manager: TestClient, id: Str, removal: Removal, is_removed: Bool) {
  match removal {
    :disabling => manager.send(Server.people.set_disabled(id, is_removed))
    :demotion =>
      manager.send(Server.people.set_role(id, if is_removed { :author } else { :manager }))
  }
}

test "a removed manager's invitations are deleted, and don't come back with the manager" {
  removal = each(Removal.disabling, Removal.demotion)
  play(() => {
    (mara, (ann, ann_id)) = (signed_in("manager"), invited("ann", :manager))
    bos_code = send_invitation(ann, "bo", :manager)
    _ = send_invitation(ann, "cy")
    expect joins_with(send_invitation(ann, "dee"))
    cys_code = send_invitation(mara, "cy")

    set_removed(mara, ann_id, removal, true)
    expect not joins_with(bos_code)
    expect names(mara) == ["Manager", "ann", "cy", "dee"]
    expect joins_with(cys_code)
    expect signed_in("dee").send(Server.account.me()).name == "dee"

    set_removed(mara, ann_id, removal, false)
    expect not joins_with(bos_code)
  })
}
