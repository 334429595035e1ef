// The managers' list of accounts. For an author the query is refused, and she gets the error page.
import avatar { Avatar }
import widgets/dialog
import widgets/toasts
import ../../src/people { Person }
import ../../src/roles { Role }
import ./layout { Field, Shell }

view PeopleScreen() at "/people" in Shell {
  live everyone = await Server.people.list()

  <title>"People"</title>
  <hgroup>
    <h1>"People"</h1><p>"Each author sees only her own books. Managers see them all."</p>
  </hgroup>
  <div class="columns top-aligned">
    <ul class="list wide">
      for person in @everyone { <PersonRow person={person}/> }
    </ul>
    <InvitationForm/>
  </div>
}

view InvitationForm() {
  <form
    class="card"
    on.submit={
      await Server.people.invite(form)
      form.reset()
      toasts.show("The invitation is on its way.", kind: :success)
    }
  >
    <h2>"Invite someone"</h2>
    <Field label="Their name" name="name" required autocomplete="off"/>
    <Field label="Their email" name="email" type="email" required autocomplete="off"/>
    <label>
      "Their role"
      <select name="role">
        for role in Role.all key role { <option value={role}>{role.name}</option> }
      </select>
    </label>
    <p class="muted">"A manager can demote or disable any other manager, including you."</p>
    <button class="primary">"Invite"</button>
  </form>
}

view PersonRow(person: Person) {
  live other_role = if person.role is :author { Role.manager } else { Role.author }
  live verb = if person.is_disabled { "Enable" } else { "Disable" }

  fn change_role(role: Role) {
    if role is :manager {
      detail = "They'll see every author's books, decide on discounts and change the stores' terms."
      if not await dialog.confirm(
        "Make {person.name} a manager?",
        detail: detail,
        accept: "Make them a manager",
      ) {
        return
      }
    }

    await Server.people.set_role(person.id, role)
  }

  <li tabindex="-1">
    <Avatar name={person.name}/>
    <div>
      {person.name}
      <small>
        "{person.email} · {person.role.name}"
        if person.is_invited { " · invited" }
        if person.is_disabled { " · disabled" }
      </small>
    </div>
    if person.may_change {
      <button
        class="small ghost"
        aria-label="Make {person.email} {@other_role.name}"
        on.click={await change_role(@other_role)}
      >
        "Make {@other_role.name}"
      </button>
      <button
        class="small ghost"
        aria-label="{@verb} {person.email}"
        on.click={await Server.people.set_disabled(person.id, not person.is_disabled)}
      >
        {@verb}
      </button>
      if person.is_invited {
        <button
          class="small ghost"
          aria-label="Delete {person.email}"
          on.click={await Server.people.withdraw(person.id)}
        >
          "Delete"
        </button>
      }
    }
  </li>
}
