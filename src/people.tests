import test_tabs { css, open_tab }
import server/scenarios { anonymous, checkpoint, start }
import ./account
import ./districts
import ./helpers/accounts { id_of, in_new_district, invited, signed_in }
import ./helpers/mailboxes { mailed_code }
import ./main { play }
import ./people
import ./reset

test "a manager invites another, demotes them, and disables them" with scenarios, test_tabs {
  play(() => {
    _ = in_new_district("North")
    (office, since) = (signed_in("manager").open_tab("/account"), checkpoint())
    office.click("People")
    office.click("Invite someone")
    office.type("Their name", "ann")
    office.type("Their email", "ann@example.com")
    office.type("Their job", "Fleet manager")
    office.click("Send invitation")
    anonymous().send(Server.reset.set_password(mailed_code("ann", since), "a-password"))

    ann = signed_in("ann")
    expect ann.send(Server.people.list()).size == 2
    office.click("Change ann@example.com")
    office.click("Make engineer for North")
    expect ann.send(Server.account.me()).district?.name == "North"
    expect ann.send(Server.people.list()) fails e and e.kind is :forbidden
    office.click("Change ann@example.com")
    office.click("Disable account")
    expect ann.send(Server.people.list()) fails e and e.kind is :signed_out
  })
}

test "an engineer is invited to a district, and listed with it" with scenarios, test_tabs {
  play(() => {
    _ = (in_new_district("North"), in_new_district("Coast"))
    office = signed_in("manager").open_tab("/people")
    office.click("Invite someone")
    office.type("Their name", "Bo")
    office.type("Their email", "bo@example.com")
    office.type("Their district", "Coast")
    office.click("Send invitation")
    expect office.texts(css("tbody td"))[..4]
      == ["Bo", "bo@example.com", "Engineer, Coast", "Invited"]
  })
}

test "an engineer can't invite anyone, give a role, or disable an account" with scenarios {
  play(() => {
    job = in_new_district("North")
    ((ann, ann_id), (_, bo_id)) = (invited("ann", job), invited("bo", job))
    inviting = Server.people.invite("cy", "cy@example.com", job)
    expect ann.send(inviting) fails e and e.kind is :forbidden
    expect ann.send(Server.people.set_job(ann_id, :manager)) fails e and e.kind is :forbidden
    expect ann.send(Server.people.set_disabled(bo_id, true)) fails e and e.kind is :forbidden
  })
}

test "a manager can disable another, even the first, but not themselves" with scenarios {
  play(() => {
    ((ann, ann_id), first) = (invited("ann", :manager), signed_in("manager"))
    _ = ann.send(Server.people.set_disabled(id_of(ann, "manager"), true))
    expect first.send(Server.people.list()) fails e and e.kind is :signed_out
    expect ann.send(Server.people.set_disabled(ann_id, true)) fails e and e.kind is :forbidden
  })
}

test "the first manager puts in their own name, but can't change their own job"
    with scenarios, test_tabs {
  play(() => {
    (manager, job) = (signed_in("manager"), in_new_district("North"))
    office = manager.open_tab("/people")
    office.click("Change manager@example.com")
    expect office.texts(css("[role=menuitem]")) == ["Rename"]
    office.click("Rename")
    office.type("Their name", "Marta Ruiz")
    office.click("Save")
    expect manager.send(Server.account.me()).name == "Marta Ruiz"
    expect manager.send(Server.people.set_job(id_of(manager, "manager"), job)) fails e
      and e.kind is :forbidden
  })
}

test "a new ADMIN_EMAIL adds one more manager, even while the first can sign in" with scenarios {
  play(() => {
    for _ in 0..2 { start(["ADMIN_EMAIL=second@example.com"]) }
    for name in ["manager", "second"] {
      manager = signed_in(name)
      expect manager.send(Server.people.list()).map(it => (Text(it.name), it.role))
        == [("Fleet manager", :manager), ("Fleet manager", :manager)]
      _ = manager.send(Server.districts.add(name))
    }
  })
}
