// These tests break each rule in `State.rules` on purpose. The mutations never do, so nothing else
// would notice if a rule were weakened or removed.
import ../share/funding { Amount }
import ../share/plan_names { replaced_name }
import ../share/steps { Step }

// Ann heads Parks, and Bo heads Roads. Dee and Eve are directors.
fn sample_state() -> State {
  var db = State {}
  set_head(edit db, "parks", "ann")
  set_head(edit db, "roads", "bo")
  db.budgets.put("2028", sample_budget())
  db
}

fn sample_budget() -> Budget {
  Budget { terms: Terms { name: "2028", total: 1_000 }, currency: "USD" }
}

fn two_steps(amount: Amount) -> List<Step> {
  [0, 1].map(id => Step { id, title: "Mowing", amount, buys: "Short grass" })
}

fn parks_ladder(db: State) -> Ladder? {
  stored = try db.ladders.get(("2028", "parks"))
  copy try stored.read(private_rows.read_as(stored.owner))
}

// Gives Parks a ladder with a minimum and one extra.
fn set_ladder(edit db: State, status: Status, amount: Amount = 100, author_id: Str = "ann") {
  steps = two_steps(amount)
  revision = (parks_ladder(db)?.revision else 0) + 1
  reviewed_steps = if status is :accepted | :returned {
    copy steps
  } else {
    parks_ladder(db)?.reviewed_steps else []
  }

  db.put_ladder(
    LadderId { budget_id: "2028", department_id: "parks" },
    Ladder { steps, status, author_id, revision, reviewed_steps },
  )
}

fn with_ladder(status: Status) -> State {
  var db = sample_state()
  set_ladder(edit db, status)
  db
}

fn set_head(edit db: State, id: Name, head_id: Str) {
  db.departments.put(id, Department { name: id, head_id: Text(head_id), color: 0 })
}

fn event_by(user_id: Str, status: Status) -> Event {
  Event { status, user_id, at: Moment.epoch(), note: "A note." }
}

fn record(edit db: State, event: Event, id: Str = "1", owner: Str = "parks") {
  db.history.put(("2028", "parks", id), Private(owner, event))
}

// Returns the name of the first rule that `user_id` would break by this edit, once any new status
// of Parks has been recorded.
fn broken_rule(user_id: Str, before: State = sample_state(), make_edit: fn(edit State)) -> Text? {
  broken_unrecorded(user_id, before, db => {
    make_edit(edit db)
    status = parks_ladder(db)?.status else Status.draft
    if status != (parks_ladder(before)?.status else :draft) {
      record(edit db, event_by(user_id, status))
    }
  })
}

fn broken_unrecorded(user_id: Str, before: State, make_edit: fn(edit State)) -> Text? {
  role = if user_id is "dee" | "eve" { Role.director } else { Role.member }
  var after = copy before, tx = saved_state.fake_tx(user_id, Moment.epoch(), role.rank())
  make_edit(edit after)
  saved_state.run_rules(before, after, edit tx)
  tx.broken_rule.map(broken => "{broken.text()}")
}

test "only a director sets someone else's name" {
  expect broken_rule(each("ann", "dee"), db => db.names.put("ann", "Ann")) is none
  expect broken_rule("bo", db => db.names.put("ann", "Ann"))
    == "only a director sets someone else's name"
}

// There are no accounts here, so plain_people.tests has the senders who are still directors.
test "an invitation is revoked unless its sender is still a director" {
  var before = sample_state()
  before.invitations.put("cy", SentInvitation { sender_id: "gone" })
  expect broken_rule("dee", before, _ => {})
    == "an invitation is revoked unless its sender is still a director"
  revoked = SentInvitation { sender_id: "gone", is_revoked: true }
  expect broken_rule("dee", before, db => db.invitations.put("cy", revoked)) is none
}

test "only a director changes a department or a budget" {
  expect broken_rule("dee", db => set_head(edit db, "parks", "bo")) is none
  expect broken_rule("ann", db => set_head(edit db, "parks", "bo"))
    == "only a director changes a department or a budget"
  expect broken_rule("ann", db => _ = db.budgets.update("2028", it => { it.terms.total = 2_000 }))
    == "only a director changes a department or a budget"
}

test "a budget keeps its currency" {
  expect broken_rule("dee", db => db.budgets.put("2028", Budget {
    ..sample_budget(),
    currency: "JPY",
  })) == "a budget keeps its currency"
}

test "a budget that has ladders isn't deleted" {
  expect broken_rule("dee", db => db.budgets.remove("2028")) is none
  expect broken_rule("dee", with_ladder(:draft), db => db.budgets.remove("2028"))
    == "a budget that has ladders isn't deleted"
}

test "nobody names themselves a head" {
  expect broken_rule("eve", db => set_head(edit db, "parks", "dee")) is none
  expect broken_rule("dee", db => set_head(edit db, each("parks", "new"), "dee"))
    == "nobody names themselves a head"
}

test "only its head changes a ladder's steps, which makes it a draft" {
  rule = "only its head changes a ladder's steps, which makes it a draft"
  (before, other) = (with_ladder(:accepted), each("bo", "dee"))
  expect broken_rule("ann", before, db => set_ladder(edit db, :draft, amount: 200)) is none
  expect broken_rule("ann", before, db => set_ladder(edit db, :accepted, amount: 200)) == rule
  expect broken_rule("ann", before, db => set_ladder(edit db, :draft, 200, author_id: other))
    == rule
  expect broken_rule(other, before, db => set_ladder(edit db, :draft, 200, author_id: other))
    == rule
  expect broken_rule(other, before, db => db.ladders.remove(("2028", "parks"))) == rule
}

test "a ladder's author only changes with its steps" {
  var before = sample_state()
  set_ladder(edit before, :draft, author_id: "bo")
  expect broken_rule("ann", before, db => set_ladder(edit db, :draft, author_id: "ann"))
    == "only its head changes a ladder's steps, which makes it a draft"
}

test "only its head hands a ladder in" {
  before = with_ladder(:draft)
  expect broken_rule("ann", before, db => set_ladder(edit db, :handed_in)) is none
  expect broken_rule(each("bo", "dee"), before, db => set_ladder(edit db, :handed_in))
    == "only its head hands a ladder in"
}

test "only its head makes a ladder a draft again" {
  before = with_ladder(each(Status.handed_in, Status.returned, Status.accepted))
  expect broken_rule("ann", before, db => set_ladder(edit db, :draft)) is none
  expect broken_rule(each("bo", "dee"), before, db => set_ladder(edit db, :draft))
    == "only its head makes a ladder a draft again"
}

test "only a director decides on a ladder, and never accepts their own" {
  rule = "only a director decides on a ladder, and never accepts their own"
  (handed_in, decided) = (with_ladder(:handed_in), each(Status.accepted, Status.returned))
  expect broken_rule("dee", handed_in, db => set_ladder(edit db, decided)) is none
  expect broken_rule(each("ann", "bo"), handed_in, db => set_ladder(edit db, decided)) == rule
  expect broken_rule("dee", with_ladder(:draft), db => set_ladder(edit db, decided)) == rule

  var own = sample_state()
  set_ladder(edit own, :handed_in, author_id: "dee")
  expect broken_rule("dee", own, db => set_ladder(edit db, :accepted, author_id: "dee")) == rule

  var inherited = with_ladder(:handed_in)
  set_head(edit inherited, "parks", "dee")
  expect broken_rule("dee", inherited, db => set_ladder(edit db, :accepted)) == rule
  expect broken_rule("eve", inherited, db => set_ladder(edit db, :accepted)) is none
}

test "nobody accepts a ladder whose history shows them changing it or handing it in" {
  status = each(Status.draft, Status.handed_in, Status.returned, Status.accepted)
  var before = with_ladder(:handed_in)
  record(edit before, event_by("dee", status), id: "0")
  broken = broken_rule("dee", before, db => set_ladder(edit db, :accepted))
  if status is :draft | :handed_in {
    expect broken == "only a director decides on a ladder, and never accepts their own"
  } else {
    expect broken is none
  }

  expect broken_rule("dee", before, db => set_ladder(edit db, :returned)) is none
  expect broken_rule("eve", before, db => set_ladder(edit db, :accepted)) is none
}

fn put_parks(edit db: State, ladder: Ladder) {
  db.ladders.put(("2028", "parks"), Private("parks", ladder))
}

test "nobody accepts a ladder of which they were an earlier author" {
  ladder = Ladder {
    steps: two_steps(100),
    status: :handed_in,
    author_id: "ann",
    earlier_author_ids: ["bo", "dee"],
  }

  var before = sample_state()
  put_parks(edit before, ladder)
  expect broken_rule("eve", before, db => put_parks(edit db, ladder.with_status(:accepted))) is none
  expect broken_rule("dee", before, db => put_parks(edit db, ladder.with_status(:accepted)))
    == "only a director decides on a ladder, and never accepts their own"
}

test "a ladder remembers just those who have changed its steps" {
  rule = "a ladder remembers just those who have changed its steps"
  was = Ladder {
    steps: two_steps(100),
    status: :draft,
    author_id: "bo",
    earlier_author_ids: ["dee"],
  }

  var before = sample_state()
  put_parks(edit before, was)
  now = was.with_steps(two_steps(200), "ann")
  expect broken_rule("ann", before, db => put_parks(edit db, now)) is none

  earlier_author_ids: List<Text> = each(["dee"], ["bo"], ["dee", "bo", "eve"])
  wrong = Ladder { ..now, earlier_author_ids }
  expect broken_rule("ann", before, db => put_parks(edit db, wrong)) == rule
  expect broken_rule("ann", db => put_parks(edit db, now)) == rule
}

test "a ladder remembers the steps that were last decided on" {
  (user_id, was, status, amount, reviewed_steps) = each(
    ("ann", Status.accepted, Status.draft, Amount(200), two_steps(200)),
    ("dee", Status.handed_in, Status.accepted, Amount(100), List<Step>()),
  )

  ladder = Ladder {
    steps: two_steps(amount),
    status,
    author_id: "ann",
    revision: 9,
    reviewed_steps,
  }

  broken = broken_rule(user_id, with_ladder(was), db => put_parks(edit db, ladder))

  expect broken == "a ladder remembers the steps that were last decided on"
}

test "a changed ladder has a later revision" {
  before = with_ladder(:draft)
  var changed = parks_ladder(before) else never
  changed.steps = two_steps(200)
  changed.revision -= each(0, 1)
  expect broken_rule("ann", before, db => put_parks(edit db, changed))
    == "a changed ladder has a later revision"
}

test "each change of a ladder's status is in its history" {
  rule = "each change of a ladder's status is in its history"
  (user_id, was, now) = each(
    ("ann", Status.draft, Status.handed_in),
    ("dee", Status.handed_in, Status.accepted),
    ("dee", Status.handed_in, Status.returned),
    ("ann", Status.accepted, Status.draft),
  )

  times = each(0, 1, 2)
  broken = broken_unrecorded(user_id, with_ladder(was), db => {
    set_ladder(edit db, now)
    for i in 0..times { record(edit db, event_by(user_id, now), id: "{i}") }
  })

  if times == 1 { expect broken is none } else { expect broken == rule }
}

test "an event says what happened, who did it and when" {
  rule = "an event says what happened, who did it and when"
  returned = event_by("dee", :returned)
  expect broken_rule("dee", with_ladder(:returned), db => record(edit db, returned)) == rule

  (event, owner) = each(
    (Event { ..returned, status: :accepted }, "parks"),
    (Event { ..returned, user_id: "eve" }, "parks"),
    (Event { ..returned, at: Moment.epoch() + 1s }, "parks"),
    (Event { ..returned, note: none }, "parks"),
    (returned, "roads"),
  )

  broken = broken_unrecorded("dee", with_ladder(:handed_in), db => {
    set_ladder(edit db, :returned)
    record(edit db, event, owner: owner)
  })

  expect broken == rule
}

test "history is never rewritten" {
  key = (Text("2028"), Text("parks"), Text("1"))
  var before = sample_state()
  before.history.put(key, Private("parks", Event {
    status: :returned,
    user_id: "dee",
    at: Moment.epoch(),
    note: none,
  }))

  expect broken_rule("dee", before, db => db.history.remove(key)) == "history is never rewritten"
}

fn with_ranking() -> State {
  var db = with_ladder(:accepted)
  db.rankings.put("2028", ["parks", "parks"])
  db
}

test "only a director ranks steps" {
  rule = "only a director ranks steps"
  expect broken_rule("dee", with_ranking(), db => db.rankings.put("2028", ["parks"])) is none
  expect broken_rule("ann", with_ranking(), db => set_ladder(edit db, :draft, amount: 200)) is none
  expect broken_rule("ann", with_ranking(), db => db.rankings.put("2028", ["parks"])) == rule
  expect broken_rule("ann", with_ladder(:accepted), db => db.rankings.put("2028", ["parks"]))
    == rule
  expect broken_rule("bo", with_ranking(), db => db.rankings.put("2028", [])) == rule
}

test "a head changes no ladder's kept places" {
  rule = "a head changes no ladder's kept places"
  other = Lineup { turns: ["parks"], out: ["parks"] }
  longer = Lineup { turns: ["parks", "roads", "parks"], out: ["roads"] }
  expect broken_rule("ann", with_ranking(), db => db.lineups.put("2028", longer)) == rule
  expect broken_rule("ann", with_ranking(), db => db.lineups.put("2028", other)) == rule

  var left = with_ranking()
  set_ladder(edit left, :returned)
  expect broken_rule("bo", with_ranking(), db => db.lineups.put("2028", left.lineup("2028")))
    == rule
  expect broken_rule("ann", left, db => db.lineups.remove("2028")) == rule
}

// Roads has a ladder like that of Parks, and they take turns.
fn with_both_ranked() -> State {
  var db = with_ladder(:accepted)
  db.put_ladder(
    LadderId { budget_id: "2028", department_id: "roads" },
    Ladder { steps: two_steps(100), status: :accepted, author_id: "bo" },
  )

  db.rankings.put("2028", ["parks", "roads", "parks", "roads"])
  db
}

test "a ladder that leaves has its places kept, and moves no other's steps" {
  rule = "a ladder that leaves has its places kept, and moves no other's steps"
  (user_id, status) = each(("ann", Status.draft), ("dee", Status.returned))
  expect broken_rule(user_id, with_both_ranked(), db => set_ladder(edit db, status)) is none

  loses_places = broken_rule(user_id, with_both_ranked(), db => {
    set_ladder(edit db, status)
    db.lineups.remove("2028")
  })

  keeps_other_places = broken_rule("dee", with_both_ranked(), db => {
    set_ladder(edit db, :returned)
    _ = db.lineups.update("2028", lineup => lineup.turns.reverse())
  })

  cuts_another = broken_rule("dee", with_both_ranked(), db => {
    set_ladder(edit db, :returned)
    db.rankings.put("2028", ["roads"])
  })

  expect loses_places == rule and keeps_other_places == rule and cuts_another == rule
}

test "kept places only change when a ladder leaves, or by publishing" {
  rule = "kept places only change when a ladder leaves, or by publishing"
  var left = with_both_ranked()
  set_ladder(edit left, :returned)
  kept = left.lineup("2028")
  expect broken_rule("dee", left, db => db.rankings.put("2028", [])) is none
  expect broken_rule("dee", left, db => db.lineups.remove("2028")) == rule

  other = each(
    Lineup { ..kept, turns: kept.turns.reversed() },
    Lineup { ..kept, turns: ["parks"] },
    Lineup { ..kept, out: [] },
    Lineup { turns: kept.turns + ["library"], out: kept.out + ["library"] },
  )
  expect broken_rule("dee", left, db => db.lineups.put("2028", other)) == rule
}

test "only the steps of accepted ladders are ranked" {
  rule = "only the steps of accepted ladders are ranked"
  expect broken_rule("dee", with_ladder(:handed_in), db => db.rankings.put("2028", ["parks"]))
    == rule
  expect broken_rule("dee", with_ranking(), db => db.rankings.put("2028", [
    "parks", "parks", each("parks", "roads"),
  ])) == rule

  // A rule about kept places would refuse this first, so it's put straight to this one.
  var stays_ranked = with_ranking()
  set_ladder(edit stays_ranked, :draft, amount: 200)
  stays_ranked.rankings.put("2028", ["parks", "parks"])
  expect not rules.only_accepted_steps_are_ranked(with_ranking(), stays_ranked)
}

test "an adopted budget doesn't change" {
  rule = "an adopted budget doesn't change"
  var before = with_ladder(:accepted)
  before.budgets.put("2028", Budget { ..sample_budget(), adopted_at: Moment.epoch() })
  expect broken_rule("ann", before, db => set_ladder(edit db, :draft, amount: 200)) == rule
  expect broken_rule("dee", before, db => db.rankings.put("2028", ["parks"])) == rule
  expect broken_rule("dee", before, db => _ =
      db.budgets.update("2028", it => { it.terms.total = 5 }))
    == rule
  expect broken_rule("dee", before, db => db.budgets.put("2028", sample_budget())) is none

  // A rule about kept places would refuse this first, so it's put straight to this one.
  var after = copy before
  after.lineups.put("2028", Lineup { turns: ["parks"] })
  expect not rules.adopted_budgets_stay(before, after)
}

test "an adopted budget has no ladder awaiting a decision" {
  rule = "an adopted budget has no ladder awaiting a decision"
  adopted = Budget { ..sample_budget(), adopted_at: Moment.epoch() }
  settled = with_ladder(each(Status.draft, Status.returned, Status.accepted))
  expect broken_rule("dee", settled, db => db.budgets.put("2028", adopted)) is none
  expect broken_rule("dee", with_ladder(:handed_in), db => db.budgets.put("2029", adopted)) is none
  expect broken_rule("dee", with_ladder(:handed_in), db => db.budgets.put("2028", adopted)) == rule

  var own = with_ladder(:draft)
  set_head(edit own, "parks", "dee")
  does_both = broken_rule("dee", own, db => {
    set_ladder(edit db, :handed_in)
    db.budgets.put("2028", adopted)
  })

  expect does_both == rule
}

test "a ladder has a department, which is never deleted" {
  before = each(sample_state(), with_ladder(:draft))
  expect broken_rule("dee", before, db => db.departments.remove("parks"))
    == "a ladder has a department, which is never deleted"
}

// ## Scenarios

const cut: (Text, Text) = ("2028", "cut")

fn copy_live(edit db: State, id: Name) {
  db.scenarios.put(("2028", id), Scenario { name: id, plan: db.live_plan("2028") else never })
}

// Parks and Roads are only ranked in the scenario.
fn with_scenario() -> State {
  var db = with_both_ranked()
  copy_live(edit db, "cut")
  db.rankings.remove("2028")
  db
}

fn change_cut(edit db: State, make_edit: fn(edit Plan)) {
  _ = db.scenarios.update(cut, scenario => make_edit(edit scenario.plan))
}

test "only a director changes a scenario" {
  (rule, before) = ("only a director changes a scenario", with_scenario())
  expect broken_rule("dee", before, db => copy_live(edit db, "other")) is none
  expect broken_rule("ann", before, db => set_ladder(edit db, :draft, amount: 200)) is none
  expect broken_rule("ann", before, db => copy_live(edit db, "other")) == rule
  expect broken_rule("ann", before, db => db.scenarios.remove(cut)) == rule
  expect broken_rule("ann", before, db => change_cut(edit db, plan => { plan.total = 5 })) == rule

  without_roads = before.scenarios.get(cut)?.after_leaving("roads") else never
  expect broken_rule("ann", before, db => db.scenarios.put(cut, without_roads)) == rule
}

test "a ladder leaves every scenario, and has its places kept in each" {
  before = with_scenario()
  was = (before.scenarios.get(cut) else never).plan
  expect broken_rule("dee", before, db => set_ladder(edit db, :returned)) is none

  slip = each(0..3)
  broken = broken_rule("dee", before, db => {
    set_ladder(edit db, :returned)
    change_cut(edit db, plan => match slip {
      0 => plan = was
      1 => plan.lineup = was.lineup
      else => plan.turns = ["roads"]
    })
  })

  expect broken == "a ladder leaves every scenario, and has its places kept in each"
}

test "a scenario's kept places only change when a ladder leaves it" {
  var left = with_scenario()
  set_ladder(edit left, :returned)
  expect broken_rule("dee", left, db => change_cut(edit db, plan => plan.turns.clear())) is none
  expect broken_rule("dee", left, db => change_cut(edit db, plan => plan.lineup.out.clear()))
    == "a scenario's kept places only change when a ladder leaves it"
}

fn publish_cut(edit db: State) {
  Plan { turns: ranking, lineup, .. } = (db.scenarios.get(cut) else never).plan
  plan = db.live_plan("2028") else never
  db.scenarios.put(("2028", replaced_id), Scenario { name: replaced_name, plan })
  db.rankings.put("2028", ranking)
  db.lineups.put("2028", lineup)
}

test "live only takes a scenario's kept places with the rest of it, and if what it had is kept" {
  var before = with_scenario()
  set_ladder(edit before, :returned)
  expect broken_rule("dee", before, db => publish_cut(edit db)) is none

  slip = each(0..4)
  broken = broken_rule("dee", before, db => {
    publish_cut(edit db)
    match slip {
      0 => db.rankings.put("2028", [])
      1 => _ = db.budgets.update("2028", it => { it.terms.total = 5 })
      2 => db.scenarios.remove(("2028", replaced_id))
      else => _ = db.scenarios.update(("2028", replaced_id), it => { it.plan.total = 5 })
    }
  })

  expect broken == "kept places only change when a ladder leaves, or by publishing"
}

test "what publishing replaced is kept as it was" {
  rule = "what publishing replaced is kept as it was"
  key: (Text, Text) = ("2028", replaced_id)
  var before = with_scenario()
  before.rankings.put("2028", ["roads", "parks"])
  publish_cut(edit before)
  expect broken_rule("dee", before, db => set_ladder(edit db, :returned)) is none
  expect broken_rule("dee", before, db => db.scenarios.remove(key)) is none

  slip = each(0..3)
  broken = broken_rule("dee", before, db => _ = db.scenarios.update(key, kept => match slip {
    0 => kept.name = "Old"
    1 => kept.plan.total = 5
    else => kept.plan.turns.reverse()
  }))

  expect broken == rule
}

test "what publishing replaced isn't given up for a copy of what's still live" {
  var before = with_scenario()
  publish_cut(edit before)

  // A rule about kept places would refuse this first, so it's put straight to this one.
  var after = copy before
  publish_cut(edit after)
  expect not rules.replaced_plans_stay(before, after)
}

test "no scenario is given one of the app's own names" {
  rule = "no scenario is given one of the app's own names"
  name: Name = each("Live", " LIVE", "before publishing")
  var before = with_scenario()
  expect broken_rule("dee", before, db => copy_live(edit db, name)) == rule
  expect broken_rule("dee", before, db => _ = db.scenarios.update(cut, it => { it.name = name }))
    == rule

  _ = before.scenarios.update(cut, it => { it.name = name })
  expect broken_rule("dee", before, db => change_cut(edit db, plan => { plan.total = 5 })) is none
}

test "a budget has ten scenarios at most" {
  var before = sample_state()
  for i in 0..9 { copy_live(edit before, Name("{i}")) }
  expect broken_rule("dee", before, db => copy_live(edit db, "tenth")) is none
  copy_live(edit before, "tenth")
  expect broken_rule("dee", before, db => copy_live(edit db, "eleventh"))
    == "a budget has ten scenarios at most"
}

test "a scenario ranks only the steps of accepted ladders" {
  id = each("parks", "library")
  expect broken_rule("dee", with_scenario(), db => change_cut(edit db, plan => plan.turns.push(id)))
    == "a scenario ranks only the steps of accepted ladders"

  // A rule about kept places would refuse this first, so it's put straight to this one.
  var stays_ranked = with_scenario()
  set_ladder(edit stays_ranked, :returned)
  stays_ranked.scenarios = with_scenario().scenarios
  expect not rules.scenarios_rank_accepted_steps(with_scenario(), stays_ranked)
}

test "a scenario has a budget" {
  var before = sample_state()
  copy_live(edit before, "cut")
  stray = before.scenarios.get(cut) else never
  expect broken_rule("dee", before, db => db.budgets.remove("2028")) == "a scenario has a budget"
  expect broken_rule("dee", before, db => db.scenarios.put(("2029", "cut"), stray))
    == "a scenario has a budget"
}
