import tasks
import test_tabs { css }
import server/scenarios { anonymous, checkpoint }
import ./cast { id_of, invited, lasting, mailed_code, open_salon, signed_in }
import ./main { play }
import ./people
import ./reset
import ./entries
import ./terms

test "an owner invites another, demotes them, and disables them" with scenarios, test_tabs {
  play(() => {
    (office, since) = (signed_in("owner").open_tab("/"), checkpoint())
    office.click("People")
    office.type("Their name", "ann")
    office.type("Their email", "ann@example.com")
    office.type("Their role", "Owner")
    office.click("Invite")
    anonymous().send(Server.reset.set_password(mailed_code("ann", since), "a-password"))

    ann = signed_in("ann")
    expect ann.send(Server.people.list()).size == 2
    office.click("Change ann@example.com")
    office.click("Make stylist")
    expect ann.send(Server.people.list()) fails e and e.kind is :forbidden
    office.click("Change ann@example.com")
    office.click("Mark as left")
    expect ann.send(Server.people.list()) fails e and e.kind is :signed_out
  })
}

test "a stylist can't invite anyone, or change an account" with scenarios {
  play(() => {
    ((ann, _), _) = (invited("ann", :stylist), invited("bo", :stylist))
    inviting = Server.people.invite("cy", "cy@example.com", :stylist)
    expect ann.send(inviting) fails e and e.kind is :forbidden
    for person in signed_in("owner").send(Server.people.list()) {
      expect ann.send(Server.people.set_role(person.id, :owner)) fails e and e.kind is :forbidden
      expect ann.send(Server.people.set_disabled(person.id, true)) fails e and e.kind is :forbidden
    }
  })
}

test "an owner can disable another, even the first, but not themselves" with scenarios {
  play(() => {
    ((ann, ann_id), first) = (invited("ann", :owner), signed_in("owner"))
    ann.send(Server.people.set_disabled(id_of(ann, "owner"), true))
    expect first.send(Server.people.list()) fails e and e.kind is :signed_out
    expect ann.send(Server.people.set_disabled(ann_id, true)) fails e and e.kind is :forbidden
  })
}

test "if two owners remove each other at once, one is left" with scenarios {
  set_time_limit(2m)
  play(() => {
    (first, second) = (signed_in("owner"), invited("ann", :owner).0)
    (owners, targets) = ([copy first, second], [id_of(first, "ann"), id_of(first, "owner")])
    is_demotion = each(true, false)
    _ = simulate(
      only: [],
      () => tasks.map_index(
        2,
        i => owners[i].post_call(
          if is_demotion {
            Server.people.set_role(targets[i], :stylist)
          } else {
            Server.people.set_disabled(targets[i], true)
          }
        ),
      ),
    )

    expect owners.count(it => it.post_call(Server.people.list()).status() == 200) == 1
  })
}

test "withdrawing an invitation ends its link, and keeps the help that was logged"
    with scenarios, test_tabs {
  play(() => {
    ((owner, ann, _), since) = (open_salon(), checkpoint())
    owner.client.send(Server.people.invite("Tess", "tess@example.com", :stylist))
    (id, code) = (id_of(owner.client, "Tess"), mailed_code("Tess", since))
    _ = ann.client.send(Server.entries.log(:help, lasting(60, terms.march(1)), id))
    owner.client.send(Server.people.withdraw(id))
    expect anonymous().send(Server.reset.set_password(code, "a-password")) fails _
    expect ann.client.open_tab("/").texts(css(".pair-card a, .badge")) == ["Tess", "Has left"]
  })
}
