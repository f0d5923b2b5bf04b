// Parks passes from one head to another, and everyone can tell.
import calls { Edit }
import tasks
import test_tabs
import server/scenarios { checkpoint, kill, set_peer, start, wait }
import ./departments { DepartmentDetails }
import ./main { play }
import ./people
import ./state { Name }
import ./helpers/accounts { invite }
import ./helpers/council { Council, Said, mowing, new_council }
import ./helpers/outbox { handed_in, link_to, mail_since, no_longer_head }
import ./helpers/town { approve, look_at, reject, submit, write }

with scenarios, test_tabs

test "a head is told when another account has stood in for her, even one with her name" {
  play(() => {
    council = new_council()
    Council { town, dee, eve, ann, twin, .. } = council
    since = checkpoint()
    submit(ann.client, town.parks, mowing(100))
    approve(dee.client, town.parks)
    council.name_head(dee, twin)
    submit(twin.client, town.parks, mowing(60))
    approve(dee.client, town.parks)
    council.name_head(dee, ann)

    for name in ["ann", "twin"] {
      expect mail_since(since, to: name) == [
        "{name} < Dee has replaced you as head of Parks. {no_longer_head}",
        "{name} < Parks: the ladder has been accepted. {link_to(town.parks)}",
      ]
    }

    events: List<Text> = [
      "Ann handed it in",
      "Dee accepted it",
      "Ann changed it not the current head",
      "Ann handed it in not the current head",
      "Dee accepted it",
    ]
    for reader in [ann, eve] {
      expect council.said_to(reader) == Said { events, warns: true }
    }
  })
}

test "a head is told that another has changed her draft, until she changes it herself" {
  play(() => {
    council = new_council()
    Council { town, dee, ann, bo, .. } = council
    write(ann.client, town.parks, mowing(100))
    council.name_head(dee, bo)
    write(bo.client, town.parks, mowing(60))
    council.name_head(dee, ann)
    expect council.said_to(ann).warns
    expect not council.said_to(dee).warns and look_at(dee.client, town.parks).steps.is_empty()

    write(ann.client, town.parks, mowing(60))
    expect council.said_to(ann).warns
    write(ann.client, town.parks, mowing(60, title: "Cutting"))
    expect not council.said_to(ann).warns
  })
}

test "a head is mailed when her department is left with none, but not when it's renamed" {
  play(() => {
    council = new_council()
    since = checkpoint()
    council.town.change_parks(parks => { parks.name = "Gardens" })
    expect mail_since(since).is_empty()
    council.name_head(council.dee, none)
    expect mail_since(since) == ["ann < Dee has removed you as head of Gardens. {no_longer_head}"]
  })
}

test "no name keeps the mail from a head who is replaced" (name: Name) {
  set_time_limit(5m)
  play(() => {
    council = new_council()
    Council { dee, bo, .. } = council
    dee.rename(name)
    council.town.change_parks(parks => { parks.name = "Parks{name.first_bytes(50)}" })
    since = checkpoint()
    council.name_head(dee, bo)
    expect mail_since(since, to: "ann").size == 1
  })
}

type Trick = line_breaks | new_name | disabling_first | crash

test "a director can't hide from a head that she has been replaced" {
  trick = Trick.all[each(0..Trick.all.size)]
  play(() => {
    council = new_council()
    Council { dee, ann, bo, .. } = council
    if trick is :line_breaks { dee.rename("Dee\r\n\t\0") }
    if trick is :disabling_first { dee.client.send(Server.people.set_disabled(ann.id, true)) }
    if trick is :crash { set_peer("smtp", :down) }
    since = checkpoint()
    council.town.change_parks(parks => {
      parks.head_id = bo.id
      if trick is :new_name { parks.name = "Nothing of yours" }
    })

    if trick is :crash {
      kill()
      set_peer("smtp", :ok)
      start([])
      wait(10m)
    }

    expect mail_since(since) == ["ann < Dee has replaced you as head of Parks. {no_longer_head}"]
  })
}

test "a head whom two directors replace at once gets one mail" {
  play(() => {
    Council { town, dee, eve, ann, bo, twin } = new_council()
    (was, since) = (DepartmentDetails { name: "Parks", head_id: ann.id }, checkpoint())
    prepared = [(dee, bo), (eve, twin)].map(((director, head)) => {
      change = Edit.of(was, DepartmentDetails { ..was, head_id: head.id })
      director.client.new_call(Server.departments.update(town.parks.department_id, change))
    })

    expect tasks.map_index(2, i => prepared[i].send().status()).sorted() == [200, 400]
    expect mail_since(since) is [only] and only.starts_with("ann < ")
  })
}

test "withdrawing a head's invitation sends no mail" {
  play(() => {
    council = new_council()
    cy_id = invite(council.dee.client, "cy").id
    council.town.change_parks(parks => { parks.head_id = cy_id })
    wait(20s)
    since = checkpoint()
    council.dee.client.send(Server.people.withdraw(cy_id))
    expect mail_since(since).is_empty()
  })
}

test "a head who is disabled while mail waits is told that she's replaced, and nothing else" {
  play(() => {
    council = new_council()
    Council { town, dee, ann, bo, .. } = council
    submit(ann.client, town.parks, mowing(100))
    wait(1m)
    set_peer("smtp", :down)
    since = checkpoint()
    reject(dee.client, town.parks)
    dee.client.send(Server.people.set_disabled(ann.id, true))
    council.name_head(dee, bo)
    set_peer("smtp", :ok)
    wait(10m)
    expect mail_since(since) == ["ann < Dee has replaced you as head of Parks. {no_longer_head}"]
  })
}

test "without SITE_URL a replaced head is still told, and mail that needs a link waits" {
  play(() => {
    council = new_council()
    Council { town, dee, ann, bo, .. } = council
    start(["SITE_URL="])
    var since = checkpoint()
    submit(ann.client, town.parks, mowing(100))
    council.name_head(dee, bo)
    expect mail_since(since) == ["ann < Dee has replaced you as head of Parks. {no_longer_head}"]

    since = checkpoint()
    start(["SITE_URL=https://app.example"])
    expect mail_since(since)
      == ["director", "eve"].map(name => "{name} < {handed_in} {link_to(town.parks)}")
  })
}
