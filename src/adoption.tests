import calls { Edit }
import test_tabs { css }
import server/scenarios { becomes_true, checkpoint, wait }
import ./departments { DepartmentDetails }
import ./ladders
import ./main { play }
import ./helpers/accounts { id_of, invited }
import ./helpers/city { stranded_city }
import ./helpers/outbox { mail_since }
import ./helpers/town {
  Town, add_department, look_at, ranked_town, reject, roads_steps, seen_by, submit, write,
}

with scenarios

test "an adopted budget is final until it's reopened" with test_tabs {
  play(() => {
    town = ranked_town()
    (office, parks) = (town.director.open_tab("/"), town.ann.open_tab("/"))
    expect parks.is_visible("Not final yet")
    office.click("Adopt")
    expect office.has_text(css("dialog"), "This funds 3 steps for $950.")
    office.click("Adopt it")
    expect office.count(css(".line")) == 5 and office.count(css(".ranking button")) == 0
    expect becomes_true(15s, () => parks.is_visible("This is final"))
      and not parks.is_visible("Edit ladder")

    office.click("Reopen")
    office.click("Reopen it")
    expect becomes_true(15s, () => parks.is_visible("Edit ladder"))
  })
}

test "the server refuses every change to an adopted budget" {
  play(() => {
    town = ranked_town()
    reject(town.director, town.roads)
    town.adopt()
    refusal = "This budget has been adopted, so it can't change unless a director reopens it."
    expect write(town.ann, town.parks, roads_steps()) fails e and e.message == refusal
    expect town.bo.send(
      Server.ladders.hand_in(town.roads, seen_by(town.bo, town.roads), none)
    ) fails e and e.message == refusal
    expect reject(town.director, town.parks) fails e and e.message == refusal
    expect town.rank("p") fails e and e.message == refusal
    expect town.set_total(5) fails e and e.message == refusal
    expect town.adopt() fails e and e.message == refusal
    expect not look_at(town.director, town.parks).may_send_back
  })
}

test "a budget isn't adopted from an old screen, or while a ladder awaits a decision" {
  play(() => {
    town = ranked_town()
    adopting = Server.adoption.adopt(town.budget_id, Seen.of(town.board().basis()))
    expect town.ann.send(adopting) fails e and e.kind is :forbidden
    submit(town.ann, town.parks, roads_steps())
    expect town.director.send(adopting) fails e and e.code == "changed_elsewhere"
    expect town.adopt() fails e and e.message == "Accept or return the ladder from Parks first."
  })
}

test "a late Reopen doesn't undo a newer adoption" {
  play(() => {
    town = ranked_town()
    town.adopt()
    adopted_at = town.director.send(Server.ranking.one(town.budget_id)).budget.adopted_at
    reopening = Server.adoption.reopen(town.budget_id, Seen.of(adopted_at))
    expect town.ann.send(reopening) fails e and e.kind is :forbidden
    town.director.send(reopening)
    wait(1m)
    town.adopt()
    expect town.director.send(reopening) fails e and e.code == "changed_elsewhere"
  })
}

test "a director is told of unranked steps before they adopt" with test_tabs {
  play(() => {
    town = ranked_town()
    town.rank("pr")
    office = town.director.open_tab("/")
    office.click("Adopt")
    expect office.has_text(css("dialog"), "This funds 2 steps for $700. It leaves out 3 steps")
  })
}

fn departments_listed(town: Town) -> List<Text> {
  town.director.send(Server.overview.one(town.budget_id)).standings.map(it => it.department)
}

test "a department that's added later isn't listed in an adopted budget" {
  play(() => {
    town = ranked_town()
    town.adopt()
    _ = add_department(town.director, "Zoo", none)
    expect departments_listed(town) == ["Parks", "Roads"]
  })
}

test "a department with no ladder drops out of an adopted budget, until it's reopened" {
  play(() => {
    town = stranded_city().town
    (director, (_, gus_id), (_, hal_id)) = (town.director, invited("gus"), invited("hal"))
    _ = add_department(director, "Zoo", gus_id)
    stables = DepartmentDetails { name: "Stables", head_id: hal_id, is_retired: true }
    _ = director.send(Server.departments.add(stables))
    wait(1m)

    var since = checkpoint()
    town.adopt()
    expect mail_since(since).map(mail => Text(mail.cut(':').0))
      == ["ann < Parks", "bo < Roads", "cy < Library", "gus < Zoo"]
    expect departments_listed(town) == ["Library", "Parks", "Roads"]

    since = checkpoint()
    town.reopen()
    expect mail_since(since).is_empty()
    expect departments_listed(town) == ["Library", "Parks", "Roads", "Zoo"]
  })
}

test "even a retired department's ladder has to be decided on, and the first by name is named" {
  play(() => {
    town = ranked_town()
    details = DepartmentDetails { name: "archive", head_id: id_of(town.director, "ann") }
    department_id = town.director.send(Server.departments.add(details))
    submit(town.ann, LadderId { budget_id: town.budget_id, department_id }, roads_steps())
    submit(town.ann, town.parks, roads_steps())
    retiring = Edit.of(details, DepartmentDetails { ..details, head_id: none, is_retired: true })
    _ = town.director.send(Server.departments.update(department_id, retiring))
    expect town.adopt() fails e and e.message == "Accept or return the ladder from archive first."
  })
}
