import test_tabs
import server/saved_state
import server/scenarios { anonymous, checkpoint }
import ./helpers/users { id_of, invited, mailed_code, signed_in }
import ./main { play }
import ./people
import ./reset
import ./state

test "an admin invites someone as an editor, demotes them, and disables them"
    with scenarios, test_tabs {
  play(() => {
    (office, since) = (signed_in("admin").open_tab("/account"), checkpoint())
    office.click("People")
    office.type("Their name", "ann")
    office.type("Their email", "ann@example.com")
    office.type("Their role", "editor")
    office.click("Invite")
    anonymous().send(Server.reset.set_password(mailed_code("ann", since), "a-password"))

    ann = signed_in("ann")
    expect ann.send(Server.people.list()).size == 2
    office.click("Make ann@example.com designer")
    expect ann.send(Server.people.list()) fails e and e.kind is :forbidden
    office.click("Disable ann@example.com")
    expect ann.send(Server.people.list()) fails e and e.kind is :signed_out
  })
}

test "an editor can't give a role, or change their equals or an admin" with scenarios {
  play(() => {
    ((ann, _), _) = (invited("ann", :editor), invited("bo", :editor))
    inviting = Server.people.invite("cy", "cy@example.com", :editor)
    expect ann.send(inviting) fails e and e.kind is :forbidden
    for person in ann.send(Server.people.list()) {
      expect ann.send(Server.people.set_disabled(person.id, true)) fails e and e.kind is :forbidden
    }
  })
}

test "an admin can disable another, even the first, but not themselves" with scenarios {
  play(() => {
    ((ann, ann_id), first) = (invited("ann", :admin), signed_in("admin"))
    ann.send(Server.people.set_disabled(id_of(ann, "admin"), true))
    expect first.send(Server.people.list()) fails e and e.kind is :signed_out
    expect ann.send(Server.people.set_disabled(ann_id, true)) fails e and e.kind is :forbidden
  })
}

test "a start catches up on whom an earlier release has disabled or enabled" with scenarios {
  with saved_state.Store = database.open(state.store_options) {
    ids = ["ann", "bo"].map(name => database.change(rules.no_caller(), (_, tx) => {
      members.add_account(edit tx, "{name}@example.com", members.no_password(), database).id
    }))

    for (left, stayed) in [(ids[0], ids[1]), (ids[1], ids[0])] {
      database.change(rules.no_caller(), (_, tx) => {
        members.disable(edit tx, left, members.allowed_by_app(), database)
        members.enable(edit tx, stayed, members.allowed_by_app(), database)
      })

      catch_up_on_disabled()
      expect database.state().disabled.all().keys() == [left]
    }
  }
}
