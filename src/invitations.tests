// What becomes of a director's invitations when they're disabled or demoted.
import test_tabs { css }
import server/scenarios { TestClient, anonymous, checkpoint, kill, start, wait }
import ./account { mailed_code, signed_in }
import ./departments { add_department }
import ./main { play }
import ./people { id_of, invited }
import ./reset
import ./roles { Role }

with scenarios

// Each of these two returns the code in the link.
fn invite(director: TestClient, name: Str, role: Role = :member) -> Text {
  since = checkpoint()
  director.send(Server.people.invite(name, "{name}@example.com", role))
  mailed_code(name, since)
}

fn invite_again(director: TestClient, name: Str) -> Text {
  since = checkpoint()
  director.send(Server.people.invite_again(id_of(director, name)))
  mailed_code(name, since)
}

pub fn link_works(code: Str) -> Bool {
  status = anonymous().post_call(Server.reset.set_password(code, "a-password")).status()
  expect status is 200 | 403
  status == 200
}

fn reset_is_mailed(name: Str) -> Bool {
  wait(11m)  // Nobody is sent two links within ten minutes.
  since = checkpoint()
  anonymous().send(Server.reset.send_link("{name}@example.com"))
  wait(20s)
  not since.outgoing_calls("MAIL {name}@example.com").is_empty()
}

fn head_of_zoo(director: TestClient) -> Text? {
  director.send(Server.departments.list())[0].details.head_id
}

test "a removed director's open invitations are disabled, and stay so if she's restored"
    with test_tabs {
  set_time_limit(2m)
  is_demoted = each(false, true)
  play(() => {
    (dee, (eve, eve_id)) = (signed_in("director"), invited("eve", :director))
    (fay_link, gus_link) = (invite(eve, "fay", :director), invite(eve, "gus"))
    (hal_link, _) = (invite(eve, "hal"), invite(eve, "ivy"))
    gus_id = id_of(dee, "gus")
    _ = add_department(dee, "Zoo", gus_id)
    expect link_works(hal_link)
    ivy_link = invite_again(dee, "ivy")
    kill()
    start([])
    if is_demoted {
      dee.send(Server.people.set_role(eve_id, :member))
    } else {
      dee.send(Server.people.set_disabled(eve_id, true))
    }

    expect not link_works(fay_link) and not link_works(gus_link)
    expect not reset_is_mailed("fay") and not reset_is_mailed("gus")
    expect head_of_zoo(dee) == gus_id
    expect signed_in("hal").send(Server.account.me()).name == "hal" and link_works(ivy_link)
    tab = dee.open_tab("/people")
    expect tab.texts(css("td")).chunks(4).map(row => "{row[0]}: {row[2]}") == [
      if is_demoted { "eve: Member" } else { "eve Disabled: Finance director" },
      "fay Invited Disabled: Finance director",
      "Finance director: Finance director",
      "gus Invited Disabled: Member",
      "hal: Member",
      "ivy: Member",
    ]

    dee.send(Server.people.set_role(eve_id, :director))
    dee.send(Server.people.set_disabled(eve_id, false))
    expect not link_works(fay_link)
    dee.send(Server.people.set_disabled(gus_id, false))
    expect not link_works(gus_link) and not reset_is_mailed("gus")
    new_link = invite_again(dee, "gus")
    expect not link_works(gus_link) and link_works(new_link) and head_of_zoo(dee) == gus_id

    tab.click("Options for fay@example.com")
    tab.click("Withdraw the invitation")
    expect not tab.is_visible("fay@example.com")
  })
}
