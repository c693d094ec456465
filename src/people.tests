import calls { Seen }
import test_tabs { css, wait }
import server/scenarios { anonymous, checkpoint }
import ./account
import ./main { play }
import ./people
import ./reset
import ./roles { Role }
import ./helpers/accounts { id_of, invited, mailed_code, signed_in }

test "an admin invites a technician, demotes them, and disables them" with scenarios, test_tabs {
  play(() => {
    (office, since) = (signed_in("admin").open_tab("/people"), checkpoint())
    office.click("Invite someone")
    office.type("Their name", "ann")
    office.type("Their email", "ann@example.com")
    office.type("Their role", "technician")
    office.click("Invite")
    expect office.texts(css("tbody tr:last-child td"))
      == ["ann", "ann@example.com", "Technical staff", "", "Invited", ""]
    anonymous().send(Server.reset.set_password(mailed_code("ann", since), "a-password"))

    ann = signed_in("ann")
    expect ann.send(Server.account.me()).may_record_systems
    wait(1s)
    office.click("Change ann@example.com")
    office.click("Reader")
    expect not ann.send(Server.account.me()).may_record_systems
    office.click("Change ann@example.com")
    office.click("Disable account")
    expect ann.send(Server.account.me()) fails e and e.kind is :signed_out
  })
}

test "only an admin lists, invites, promotes or disables people" with scenarios {
  play(() => {
    ((ann, ann_id), (_, bo_id)) = (invited("ann", each(Role.reader, :technician)), invited("bo"))
    inviting = Server.people.invite("cy", "cy@example.com", :reader)
    expect ann.send(inviting) fails e and e.kind is :forbidden
    expect ann.send(Server.people.list()) fails e and e.kind is :forbidden
    for id in [ann_id, bo_id] {
      promoting = Server.people.set_role(Seen.of(SeenRole { id, role: :reader }), :admin)
      expect ann.send(promoting) fails e and e.kind is :forbidden
    }

    expect ann.send(Server.people.set_disabled(bo_id, true)) fails e and e.kind is :forbidden
  })
}

test "an admin can disable another, even the first, but not themselves" with scenarios {
  play(() => {
    ((ann, ann_id), first) = (invited("ann", :admin), signed_in("admin"))
    ann.send(Server.people.set_disabled(id_of(ann, "admin"), true))
    expect first.send(Server.people.list()) fails e and e.kind is :signed_out
    expect ann.send(Server.people.set_disabled(ann_id, true)) fails e and e.kind is :forbidden
  })
}

test "an admin whose screen is out of date doesn't undo another's change of role" with scenarios {
  play(() => {
    (first, (second, _), (bo, id)) =
      (signed_in("admin"), invited("ann", :admin), invited("bo", :admin))
    seen = Seen.of(SeenRole { id, role: :admin })
    first.send(Server.people.set_role(seen, :reader))
    expect second.send(Server.people.set_role(seen, :technician)) fails e
      and e.code == "changed_elsewhere"
    expect not bo.send(Server.account.me()).may_record_systems
  })
}

test "an admin changes someone's role twice running" with scenarios, test_tabs {
  play(() => {
    (ann, office) = (invited("ann").0, signed_in("admin").open_tab("/people"))
    for role in ["Admin", "Technical staff"] {
      office.click("Change ann@example.com")
      office.click(test_tabs.role(:menuitemradio, role))
      wait(1s)
    }

    me = ann.send(Server.account.me())
    expect me.may_record_systems and not me.is_admin
  })
}

test "sending an invitation again doesn't undo another admin's change of role" with scenarios {
  play(() => {
    (first, (second, _)) = (signed_in("admin"), invited("ann", :admin))
    inviting = Server.people.invite("Zed", "zed@example.com", :admin)
    first.send(inviting)
    seen = Seen.of(SeenRole { id: id_of(second, "zed"), role: :admin })
    second.send(Server.people.set_role(seen, :reader))
    _ = first.post_call(inviting)
    expect first.send(Server.people.list()).first_where(it => it.name == "Zed")?.role == :reader
  })
}

test "a second invitation changes nobody, and only sends a new link if it matches the first"
    with scenarios {
  (name, role) = (each("Zed", "Zoe"), each(Role.all))
  address = each("zed@example.com", "ZED@example.com")
  play(() => {
    (admin, at_first) = (signed_in("admin"), checkpoint())
    admin.send(Server.people.invite("Zed", "zed@example.com", :technician))
    (first_code, everyone) = (mailed_code("zed", at_first), admin.send(Server.people.list()))

    since = checkpoint()
    reply = admin.post_call(Server.people.invite(name, address, role))
    expect admin.send(Server.people.list()) == everyone

    is_same = name == "Zed" and role == :technician
    expect reply.status() == (if is_same { 200 } else { 400 })
    code = if is_same { mailed_code("zed", since) } else { first_code }
    anonymous().send(Server.reset.set_password(code, "a-password"))
  })
}

test "two admins who disable someone at about the same time leave them disabled"
    with scenarios, test_tabs {
  play(() => {
    (first, (second, _), (_, id)) = (signed_in("admin"), invited("ann", :admin), invited("eve"))
    office = first.open_tab("/people")
    office.click("Change eve@example.com")
    office.press("end")
    expect office.is_focused("Disable account")
    second.send(Server.people.set_disabled(id, true))
    wait(2s)
    office.press("enter")
    wait(1s)
    expect second.send(Server.people.list()).any(it => it.id == id and it.is_disabled)
  })
}

test "the item that an admin is on in a person's menu never becomes another one"
    with scenarios, test_tabs {
  (was_disabled, position) = (each(false, true), each(0..5))
  play(() => {
    admin = signed_in("admin")
    admin.send(Server.people.invite("Zed", "zed@example.com", :reader))
    id = id_of(admin, "zed")
    if was_disabled { admin.send(Server.people.set_disabled(id, true)) }
    office = signed_in("admin").open_tab("/people")
    office.click("Change zed@example.com")
    office.press("home")
    for _ in 0..position { office.press("down") }
    chosen = office.texts(css("[role^=menuitem]:focus"))
    expect chosen.size == 1

    admin.send(Server.people.set_disabled(id, not was_disabled))
    wait(2s)
    focused = office.texts(css("[role^=menuitem]:focus"))
    expect focused == chosen or focused.is_empty()
  })
}
