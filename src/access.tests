import calls { Edit, Seen }
import server/access_test { Customer }
import server/request_search
import server/scenarios { Reply, TestClient, anonymous }
import server/two_worlds
import ../share/funding { Amount }
import ../share/steps { Step }
import ./adoption
import ./budgets
import ./comparison
import ./ladders
import ./main { play }
import ./people
import ./publishing
import ./ranking
import ./reviews
import ./scenario { ScenarioDetails }
import ./state { LadderId, ScenarioId, replaced_id }
import ./helpers/accounts { invite, invited, signed_in }
import ./helpers/city { city_with_cut, ranked_city }
import ./helpers/plans { look_in }
import ./helpers/town {
  Town, accepted_town, add_budget, add_department, approve, new_town, parks_steps, ranked_town,
  reject, seen_by, steps_of, submit,
}

// This fails if a head can see or change what's another's, or use what's only for directors. It
// finds each export by itself.
test "each route keeps users apart" with scenarios {
  set_time_limit(20m)
  access_test.run(play, set_up_users, [
    :shared("/_calls/account/join"),
    :shared("/_calls/reset/*"),
    :shared("/_calls/budgets/list"),  // Every head works to the same budgets.
    :shared_input("/_calls/ladders/*", "budget_id"),
  ])
}

test "no generated request breaks a rule, or gets a 500" (seed: request_search.Seed)
    with scenarios {
  set_time_limit(20m)
  request_search.run(play, seed, set_up_users)
}

// Each of the tests below plays a scene twice, changing only a secret, and fails if any route then
// sends an outsider something different.
test "only a director can tell what a member's email address is" with scenarios {
  set_time_limit(20m)
  two_worlds.run(play, worlds => {
    (director, (bo, _)) = (signed_in("director"), invited("bo"))
    _ = worlds.secretly_either(
      owner: director,
      outsiders: [bo, anonymous()],
      () => director.post_call(Server.people.invite("Ann", "ann@example.com", :member)),
      () => director.post_call(Server.people.invite("Ann", "amy@example.com", :member)),
    )

    _ = add_budget(director, "2028", 1_000)
    budget = copy director.send(Server.budgets.list())[0]
    for outsider in [bo, anonymous()] {
      _ = outsider.post_call(Server.budgets.add(budget.terms, "USD"))
      _ = outsider.post_call(Server.budgets.delete(Seen.of(budget)))
    }
  })
}

test "only its head can tell what's in a draft" with scenarios {
  set_time_limit(20m)
  two_worlds.run(play, worlds => {
    town = new_town()
    _ = worlds.secretly_either(
      owner: town.ann,
      outsiders: [town.director, town.bo, anonymous()],
      () => start_ladder(town.ann, town.parks, [("Goats", 300)]),
      () => start_ladder(town.ann, town.parks, [("Sheep", 700), ("Shears", 5)]),
    )
    try_to_decide(town, [town.director, town.bo, anonymous()])
  })
}

test "only its head can tell how a ranked ladder is being changed" with scenarios {
  set_time_limit(20m)
  two_worlds.run(play, worlds => {
    town = ranked_town()
    _ = worlds.secretly_either(
      owner: town.ann,
      outsiders: [town.director, town.bo, anonymous()],
      () => rewrite_parks(town, [("Goats", 300)]),
      () => rewrite_parks(town, [("Sheep", 700), ("Shears", 5)]),
    )
    _ = add_budget(town.director, "2029", 1_000)
    try_to_decide(town, [town.director, town.bo, anonymous()])
  })
}

test "only its head can tell who last changed a draft" with scenarios {
  set_time_limit(20m)
  two_worlds.run(play, worlds => {
    (town, (flo, flo_id)) = (new_town(), invited("flo"))
    _ = start_ladder(town.ann, town.parks, [("Goats", 300)])
    town.change_parks(parks => { parks.head_id = flo_id })
    change = Edit.of(steps_of([("Goats", 300)]), steps_of([("Goats", 200)]))
    _ = worlds.secretly(
      owner: flo,
      outsiders: [town.director, town.ann, town.bo, anonymous()],
      () => flo.post_call(Server.ladders.save(town.parks, change)),
    )
    try_to_decide(town, [town.director, town.ann, town.bo, anonymous()])
  })
}

test "another head can't tell that a ladder was returned, or why" with scenarios {
  set_time_limit(20m)
  two_worlds.run(play, worlds => {
    town = accepted_town()
    town.rank("rr")
    returning = Server.reviews.send_back(town.parks, seen_by(town.director, town.parks), "No pool.")
    _ = worlds.secretly(
      owner: town.director,
      outsiders: [town.bo, anonymous()],
      () => town.director.post_call(returning),
    )
    try_to_decide(town, [town.bo, anonymous()])
  })
}

test "only a director can tell that a head's invitation was withdrawn" with scenarios {
  set_time_limit(20m)
  two_worlds.run(play, worlds => {
    town = ranked_town()
    cy_id = invite(town.director, "cy").id
    _ = add_department(town.director, "Library", cy_id)
    _ = worlds.secretly(
      owner: town.director,
      outsiders: [town.bo, anonymous()],
      () => town.director.post_call(Server.people.withdraw(cy_id)),
    )
    for outsider in [town.bo, anonymous()] { _ = outsider.post_call(Server.people.withdraw(cy_id)) }
  })
}

test "another head can only tell the sum of the amounts that are ahead of their step"
    with scenarios {
  set_time_limit(20m)
  two_worlds.run(play, worlds => {
    town = accepted_town()
    _ = worlds.secretly_either(
      owner: town.ann,
      outsiders: [town.bo, anonymous()],
      () => rewrite_parks(town, [("Goats", 300), ("Hay", 200), ("Bells", 9)]),
      () => rewrite_parks(town, [("Goats", 450), ("Hay", 50), ("Bells", 80)]),
    )
    town.ann.send(Server.ladders.hand_in(town.parks, seen_by(town.ann, town.parks), none))
    approve(town.director, town.parks)
    town.rank("prprp")
  })
}

test "another head can't tell what a ranked step is, or what was said about it" with scenarios {
  set_time_limit(20m)
  two_worlds.run(play, worlds => {
    town = new_town()
    submit(town.bo, town.roads, steps_of([("Potholes", 900)]))
    approve(town.director, town.roads)
    _ = worlds.secretly_either(
      owner: town.ann,
      outsiders: [town.bo, anonymous()],
      () => hand_in_about(town.ann, town.parks, "Goats"),
      () => hand_in_about(town.ann, town.parks, "Sheep"),
    )
    approve(town.director, town.parks)
    town.rank("pr")
    _ = town.bo.post_call(Server.ladders.earlier_events(town.parks, ""))
  })
}

test "only a director can tell that there's a scenario, even as a ladder leaves it" with scenarios {
  set_time_limit(20m)
  two_worlds.run(play, worlds => {
    city = ranked_city()
    Town { director, ann, bo, budget_id, .. } = city.town
    made = worlds.secretly(owner: director, outsiders: [ann, bo, anonymous()], () => {
      reply = director.post_call(Server.scenario.add(budget_id, "Cut", none))
      cut = ScenarioId { budget_id, scenario_id: reply.text_at("scenario_id") }
      city.town.set_total(950, plan: cut)
      city.town.rank("prllpr", plan: cut)
      reply
    })

    city.accept(city.parks, steps_of([("Mowing", 300), ("Pool", 120)]))
    city.town.rank("prlprl")
    id = ScenarioId { budget_id, scenario_id: made.text_at("scenario_id") }
    for outsider in [ann, bo, anonymous()] {
      _ = outsider.post_call(Server.scenario.one(id))
      _ = outsider.post_call(Server.publishing.preview(id))
      _ = outsider.post_call(Server.scenario.add(budget_id, "Cut", id.scenario_id))
    }

    try_to_decide(city.town, [ann, bo, anonymous()])
  })
}

test "a head is refused everything about a scenario in the same way, whether or not it exists"
    with scenarios {
  play(() => {
    (city, cut) = city_with_cut()
    Town { director, ann, budget_id, .. } = city.town
    (shown, proposal) =
      (look_in(city.town, cut), director.send(Server.publishing.preview(cut)).proposal)
    typed = Edit.of(shown.details, ScenarioDetails { name: "Mine", total: 5 })
    var answers = List<List<(Int, Text)>>()
    for _ in 0..2 {
      replies = [
        ann.post_call(Server.comparison.one(budget_id)),
        ann.post_call(Server.scenario.one(cut)),
        ann.post_call(Server.scenario.add(budget_id, "Cut", cut.scenario_id)),
        ann.post_call(Server.scenario.update(cut, typed)),
        ann.post_call(Server.scenario.arrange(cut, Seen.of(proposal.scenario), [])),
        ann.post_call(Server.scenario.delete(Seen.of(shown))),
        ann.post_call(Server.publishing.preview(cut)),
        ann.post_call(Server.publishing.publish(Seen.of(proposal))),
      ]

      expect replies.all(reply => reply.status() == 403)
      answers.push(replies.map(reply => (Int(reply.status()), Text(reply.body))))
      if answers.size == 1 { director.send(Server.scenario.delete(Seen.of(shown))) }
    }

    expect answers[0] == answers[1]
  })
}

// The comparison can't make up a revision or an open invitation, and may miss a ladder's two ids.
fn try_to_decide(town: Town, outsiders: [TestClient]) {
  gus_id = invite(town.director, "gus").id
  for outsider in outsiders {
    for revision in 0..=4 {
      _ = outsider.post_call(Server.reviews.accept(town.parks, Seen.of(revision), none))
      _ = outsider.post_call(Server.reviews.send_back(town.parks, Seen.of(revision), "No."))
    }

    _ = outsider.post_call(Server.ladders.one(town.budget_id, town.parks.department_id))
    _ = outsider.post_call(Server.ladders.earlier_events(town.parks, ""))
    _ = outsider.post_call(Server.people.invite_again(gus_id))
    _ = outsider.post_call(Server.people.withdraw(gus_id))
  }
}

fn rewrite_parks(town: Town, requests: [(Str, Amount)]) -> Reply {
  town.ann.post_call(Server.ladders.save(town.parks, Edit.of(parks_steps(), steps_of(requests))))
}

fn start_ladder(head: TestClient, id: LadderId, requests: [(Str, Amount)]) -> Reply {
  head.post_call(Server.ladders.save(id, Edit.of([], steps_of(requests))))
}

fn hand_in_about(head: TestClient, id: LadderId, subject: Str) -> Reply {
  _ = start_ladder(head, id, [(subject, 300)])
  head.post_call(Server.ladders.hand_in(id, seen_by(head, id), "We need {subject}."))
}

// This is called for each of two users, on one server.
fn set_up_users(name: Str) -> Customer {
  ((head, head_id), signed_out, director) =
    (invited(name), invited("old-{name}").0, signed_in("director"))
  expect signed_out.post("/_calls/sign_out", "").status() == 204

  // A director gets mail about every department, so their address can't have one user's name in it.
  (leaver, leaver_id) = invited("left-{name[..1]}", :director)
  mistaken_id = invite(director, "wrong-{name[..1]}").id
  director.send(Server.people.invite_again(invite(director, "late-{name[..1]}").id))
  _ = add_budget(director, "A mistake", 1)
  director.send(Server.budgets.delete(Seen.of(director.send(Server.budgets.list())[0])))
  department_id = add_department(director, "{name} works", head_id)
  steps = steps_of([("{name} staff", 400), ("{name} tools", 200)])
  go_through_a_year(director, head, department_id, steps)
  budget_id = add_budget(director, "Next year", 500)
  submit(head, LadderId { budget_id, department_id }, steps)
  expect head.send(Server.ladders.previous(budget_id, department_id))?.steps == steps
  director.send(Server.people.withdraw(mistaken_id))
  Customer {
    people: [head],
    staff: [copy director],
    staff_only: [
      "/_calls/adoption/*",
      "/_calls/comparison/*",
      "/_calls/overview/*",
      "/_calls/people/*",
      "/_calls/publishing/*",
      "/_calls/ranking/*",
      "/_calls/reviews/*",
      "/_calls/scenario/*",
      "/_calls/departments/*",
      "/_calls/budgets/* except /_calls/budgets/list",
    ],
    refused: [(signed_out, "/_calls/account/me")],
    leavers: [(leaver, director.new_call(Server.people.set_disabled(leaver_id, true)))],
  }
}

fn go_through_a_year(director: TestClient, head: TestClient, department_id: Text, steps: [Step]) {
  budget_id = add_budget(director, "This year", 500)
  id = LadderId { budget_id, department_id }
  submit(head, id, steps)
  reject(director, id)
  submit(head, id, steps)
  approve(director, id)
  expect head.send(Server.ladders.earlier_events(id, "")).events.size == 4

  var basis = director.send(Server.ranking.one(budget_id)).board.basis()
  director.send(Server.ranking.arrange(budget_id, Seen.of(basis), [department_id]))
  basis.turns = [department_id]
  try_a_scenario(director, budget_id)
  director.send(Server.adoption.adopt(budget_id, Seen.of(basis)))
  adopted_at = director.send(Server.ranking.one(budget_id)).budget.adopted_at
  director.send(Server.adoption.reopen(budget_id, Seen.of(adopted_at)))
}

// This leaves live as it was.
fn try_a_scenario(director: TestClient, budget_id: Text) {
  id = director.send(Server.scenario.add(budget_id, "Cut", none))
  basis = director.send(Server.scenario.one(id)).board.basis()
  director.send(Server.scenario.arrange(id, Seen.of(basis), []))
  for published in [id, ScenarioId { budget_id, scenario_id: replaced_id }] {
    proposal = director.send(Server.publishing.preview(published)).proposal
    director.send(Server.publishing.publish(Seen.of(proposal)))
  }

  spare = director.send(Server.scenario.add(budget_id, "Spare", id.scenario_id))
  var shown = director.send(Server.scenario.one(spare)).scenario
  typed = Edit.of(shown.details, ScenarioDetails { ..shown.details, total: 450 })
  shown.details = director.send(Server.scenario.update(spare, typed))
  director.send(Server.scenario.delete(Seen.of(shown)))
}
