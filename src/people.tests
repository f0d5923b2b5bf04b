import test_tabs { css, open_tab }
import server/scenarios { anonymous, checkpoint, wait }
import ./main { play }
import ./people
import ./reset
import ./roles { Role }
import ./helpers/accounts { Invited, id_of, invite, invited, signed_in }
import ./helpers/outbox { mailed_code }

test "a director invites someone as a director, demotes them, and disables them"
    with scenarios, test_tabs {
  play(() => {
    (office, since) = (signed_in("director").open_tab("/account"), checkpoint())
    office.click("People")
    office.click("Invite someone")
    office.type("Their name", "ann")
    office.type("Their email", "ann@example.com")
    office.type("Their role", "director")
    office.click("Invite")
    anonymous().send(Server.reset.set_password(mailed_code("ann", since), "a-password"))

    ann = signed_in("ann")
    expect ann.send(Server.people.list()).size == 2
    office.click("Options for ann@example.com")
    office.click("Make member")
    expect ann.send(Server.people.list()) fails e and e.kind is :forbidden
    office.click("Options for ann@example.com")
    office.click("Disable")
    expect ann.send(Server.people.list()) fails e and e.kind is :signed_out
  })
}

test "a member can't invite anyone, or give themselves a role" with scenarios {
  play(() => {
    (ann, ann_id) = invited("ann")
    inviting = Server.people.invite("cy", "cy@example.com", :member)
    expect ann.send(inviting) fails e and e.kind is :forbidden
    expect ann.send(Server.people.set_role(ann_id, :director)) fails e and e.kind is :forbidden
  })
}

test "a director can disable another, even the first, but not themselves" with scenarios {
  play(() => {
    ((ann, ann_id), first) = (invited("ann", :director), signed_in("director"))
    ann.send(Server.people.set_disabled(id_of(ann, "director"), true))
    expect first.send(Server.people.list()) fails e and e.kind is :signed_out
    expect ann.send(Server.people.set_disabled(ann_id, true)) fails e and e.kind is :forbidden
  })
}

test "an invitation that has expired can be sent again" with scenarios, test_tabs {
  play(() => {
    signed_in("director").send(Server.people.invite("Ann", "ann@example.com", :member))
    wait(200h)
    (office, since) = (signed_in("director").open_tab("/people"), checkpoint())
    office.click("Options for ann@example.com")
    office.click("Invite again")
    expect office.is_visible("A new link is on its way to ann@example.com.")
    anonymous().send(Server.reset.set_password(mailed_code("ann", since), "a-password"))
  })
}

test "a badge leaves a gap after the name" with scenarios, test_tabs {
  play(() => {
    director = signed_in("director")
    _ = invite(director, "ann")
    tab = director.open_tab("/people")
    for width in [1_280, 390] {
      tab.resize(width, 800)
      name = tab.bounding_box(css("td span", text: "ann"))
      expect tab.bounding_box(css("td .badge")).x >= name.x + name.width + 2.0
    }
  })
}

type Meanwhile = nothing | new_role | disabled | withdrawn | invited_anew | joined

test "Invite again changes nobody's account, whatever has happened to it meanwhile"
    with scenarios, test_tabs {
  set_time_limit(5m)
  (role, other_role) = each((Role.director, Role.member), (Role.member, Role.director))
  meanwhile = Meanwhile.all[each(0..Meanwhile.all.size)]
  play(() => {
    (director, (eve, _)) = (signed_in("director"), invited("eve", :director))
    Invited { id: cy_id, code } = invite(director, "cy", role)
    office = director.open_tab("/people")
    office.set_network(:late_request(5s))
    office.click("Options for cy@example.com")
    office.click("Invite again")
    match meanwhile {
      :nothing => {}
      :new_role => eve.send(Server.people.set_role(cy_id, other_role))
      :disabled => eve.send(Server.people.set_disabled(cy_id, true))
      :withdrawn => eve.send(Server.people.withdraw(cy_id))
      :invited_anew => eve.send(Server.people.invite("Cyril", "cy@example.com", other_role))
      :joined => anonymous().send(Server.reset.set_password(code, "a-password"))
    }

    everyone = eve.send(Server.people.list())
    wait(20s)
    expect eve.send(Server.people.list()) == everyone
  })
}
