// What becomes of a director's invitations when they're disabled or demoted.
import tasks
import test_tabs { css }
import server/scenarios {
  TestClient, anonymous, checkpoint, kill, set_disk_fault, set_peer, start, wait,
}
import ./account
import ./departments
import ./main { play }
import ./people
import ./reset
import ./helpers/accounts { Invited, id_of, invite, invited, link_works, signed_in }
import ./helpers/outbox { mailed_code }
import ./helpers/town { add_department }

with scenarios

// Returns the code in the new link.
fn invite_again(director: TestClient, name: Str) -> Text {
  since = checkpoint()
  director.send(Server.people.invite_again(id_of(director, name)))
  mailed_code(name, since)
}

fn reset_is_mailed(name: Str) -> Bool {
  wait(11m)  // Nobody is sent two links within ten minutes.
  since = checkpoint()
  anonymous().send(Server.reset.send_link("{name}@example.com"))
  wait(20s)
  not since.outgoing_calls("MAIL {name}@example.com").is_empty()
}

fn head_of_zoo(director: TestClient) -> Text? {
  director.send(Server.departments.list())[0].details.head_id
}

test "a removed director's open invitations are disabled, and stay so if she's restored"
    with test_tabs {
  set_time_limit(2m)
  is_demoted = each(false, true)
  play(() => {
    (dee, (eve, eve_id)) = (signed_in("director"), invited("eve", :director))
    (fay_link, gus_link) = (invite(eve, "fay", :director).code, invite(eve, "gus").code)
    (hal_link, _) = (invite(eve, "hal").code, invite(eve, "ivy"))
    gus_id = id_of(dee, "gus")
    _ = add_department(dee, "Zoo", gus_id)
    expect link_works(hal_link)
    ivy_link = invite_again(dee, "ivy")
    kill()
    start([])
    if is_demoted {
      dee.send(Server.people.set_role(eve_id, :member))
    } else {
      dee.send(Server.people.set_disabled(eve_id, true))
    }

    expect not link_works(fay_link) and not link_works(gus_link)
    expect not reset_is_mailed("fay") and not reset_is_mailed("gus")
    expect head_of_zoo(dee) == gus_id
    expect signed_in("hal").send(Server.account.me()).name == "hal" and link_works(ivy_link)
    tab = dee.open_tab("/people")
    expect tab.texts(css("td")).chunks(4).map(row => "{row[0]}: {row[2]}") == [
      if is_demoted { "eve: Member" } else { "eve Disabled: Finance director" },
      "fay Invited Disabled: Finance director",
      "Finance director: Finance director",
      "gus Invited Disabled: Member",
      "hal: Member",
      "ivy: Member",
    ]

    dee.send(Server.people.set_role(eve_id, :director))
    dee.send(Server.people.set_disabled(eve_id, false))
    expect not link_works(fay_link)
    dee.send(Server.people.set_disabled(gus_id, false))
    expect not link_works(gus_link) and not reset_is_mailed("gus")
    new_link = invite_again(dee, "gus")
    expect not link_works(gus_link) and link_works(new_link) and head_of_zoo(dee) == gus_id

    tab.click("Options for fay@example.com")
    tab.click("Withdraw the invitation")
    expect not tab.is_visible("fay@example.com")
  })
}

test "an invitation that's sent just as its sender is removed is refused, or else disabled" {
  set_time_limit(2m)
  (is_demoted, is_resent) = (each(false, true), each(false, true))
  (first, gap) = (each(0, 1), each(0ms, 5ms))
  play(() => {
    (dee, (eve, eve_id)) = (signed_in("director"), invited("eve", :director))
    if is_resent { _ = invite(dee, "fay", :director) }
    sending = if is_resent {
      eve.new_call(Server.people.invite_again(id_of(dee, "fay")))
    } else {
      eve.new_call(Server.people.invite("fay", "fay@example.com", :director))
    }

    removing = if is_demoted {
      dee.new_call(Server.people.set_role(eve_id, :member))
    } else {
      dee.new_call(Server.people.set_disabled(eve_id, true))
    }

    set_disk_fault(:slow(20ms))
    simulate(only: [], () => {
      statuses = tasks.map_index(2, i => {
        if i != first { wait(gap) }
        if i == 0 { sending.send().status() } else { removing.send().status() }
      })

      expect statuses[0] is 200 | 401 | 403 and statuses[1] == 200
      fay = dee.send(Server.people.list()).first_where(it => it.name == "fay")?.is_disabled
      expect fay
        == if statuses[0] == 200 { some(true) } else if is_resent { some(false) } else { none }
    })
  })
}

test "a removed director's link that was waiting for the mail relay opens no account" {
  play(() => {
    (dee, (eve, eve_id)) = (signed_in("director"), invited("eve", :director))
    set_peer("smtp", :down)
    since = checkpoint()
    eve.send(Server.people.invite("fay", "fay@example.com", :director))
    wait(1m)
    dee.send(Server.people.set_disabled(eve_id, true))
    dee.send(Server.people.set_disabled(id_of(dee, "fay"), false))
    set_peer("smtp", :ok)
    wait(10m)
    late_link = mailed_code("fay", since)
    expect not link_works(late_link)
    new_link = invite_again(dee, "fay")
    expect not link_works(late_link) and link_works(new_link)
  })
}
