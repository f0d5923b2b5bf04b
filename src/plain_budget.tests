// Compares the server with a plain model of NOTES.md, which shares no code with it. In each round,
// people look at the same state and then act at once, and some order of their calls has to explain
// every reply and everything that's shown afterward.
import calls { Edit, Seen }
import tasks
import server/scenarios { Call, TestClient, kill, set_disk_fault, start, wait }
import ../share/board { Board }
import ../share/funding { Amount }
import ../share/leftover
import ../share/steps { Step }
import ./adoption
import ./budgets
import ./comparison { ShiftedStep }
import ./ladders
import ./main { play }
import ./overview
import ./publishing
import ./ranking
import ./reviews
import ./scenario { ScenarioDetails, ShownScenario }
import ./state { LadderId, Name, Status, Terms }
import ./helpers/plans { compare }
import ./helpers/town { Town, look_at, new_town, seen_by, write }

with scenarios

// The numbers are small, so that a step often fits exactly.
type Price = Int where 1 <= it <= 4
type Prices = List<Price> where 1 <= it.size <= 3
type Money = Int where 0 <= it <= 12

type Who = parks | roads
type Order = List<Who> where it.size <= 5

table Slot | title: Name {
  replaced | "Before publishing"
  cut      | "Cut"
  growth   | "Growth"
}

type Move =
  | write(Who, Prices)
  | hand_in(Who)
  | accept(Who)
  | send_back(Who)
  | rank(Order)
  | use_whats_left
  | set_total(Money)
  | adopt
  | reopen
  | start(Slot, source: Slot?)
  | in_scenario(Slot, ScenarioMove)

type ScenarioMove = rank(Order) | use_whats_left | set_total(Money) | delete | publish

// ## The model

data Request { prices: List<Price> = [], history: List<Status> = [], changes: Int = 0 }

fn Request.status(self) -> Status { @history.last() else :draft }

// Each step's department and level.
type Ranking = List<(Who, Int)>

fn ranking_of(order: [Who]) -> Ranking {
  List.filled_by(order.size, i => (order[i], Int(order[..i].count(it => it == order[i]))))
}

// Where the steps were when a ladder last left, and whose were out then.
data Former { steps: Ranking = [], out: List<Who> = [] }

// A scenario. `number` tells it from an earlier one of the same name.
data Tried { ranking: Ranking, total: Int, former: Former, number: Int = 0 }

fn Tried.is_out(self, who: Who) -> Bool { @former.out.has(who) and not @ranking.has((who, 0)) }

// Each step that's out goes behind as many as were ahead of it and are still there.
fn Tried.with_kept_places(self) -> Ranking {
  var steps = copy @ranking
  for place, step in @former.steps {
    if @is_out(step.0) {
      steps.insert(@former.steps[..place].count(it => steps.has(it)), step)
    }
  }

  steps
}

fn Tried.after_leaving(self, who: Who) -> Tried {
  if not @ranking.has((who, 0)) { return copy self }
  former = Former {
    steps: @with_kept_places(),
    out: Who.all.filter(it => it == who or @is_out(it)),
  }

  Tried { ..self, ranking: @ranking.filter(step => step.0 != who), former }
}

// A screen isn't out of date just because kept places have changed.
fn Tried.looks_like(self, other: Tried) -> Bool { Tried { ..self, former: other.former } == other }

data Model {
  requests: List<Request> = [Request {}, Request {}],
  ranking: Ranking = [],
  total: Int = 1_000,
  former: Former = Former {},
  adoption: Int? = none,  // which one is in force
  adoptions: Int = 0,
  scenarios: List<Tried?> = [none, none, none],
  started: Int = 0,
}

fn Model.of(self, who: Who) -> Request { @requests[Int(who)] }

fn Model.tried(self, slot: Slot) -> Tried? { @scenarios[Int(slot)] }
fn Model.live(self) -> Tried { Tried { ranking: @ranking, total: @total, former: @former } }

// Returns none if the move is refused. `seen` is what its screen showed.
fn Model.after(self, move: Move, seen: Model) -> Model? {
  if not @allows(move) or not @is_as_seen(move, seen) { return none }
  var next = copy self
  match move {
    :write(who, prices) => if prices != @of(who).prices {
      next.requests[Int(who)].prices = prices
      next.change(who, :draft)
    }
    :hand_in(who) => next.change(who, :handed_in)
    :accept(who) => next.change(who, :accepted)
    :send_back(who) => next.change(who, :returned)
    :rank(order) => next.ranking = ranking_of(order)
    :use_whats_left => next.ranking = @using_whats_left(@live())
    :set_total(total) => next.total = total
    :adopt => (next.adoption, next.adoptions) = (some(@adoptions), @adoptions + 1)
    :reopen => next.adoption = none
    :start(slot, source) => {
      copied = if source is some(other) { @tried(other) else never } else { @live() }
      next.started += 1
      next.scenarios[Int(slot)] = Tried { ..copied, number: next.started }
    }
    :in_scenario(slot, change) => {
      was = @tried(slot) else never
      match change {
        :rank(order) => next.scenarios[Int(slot)] = Tried { ..was, ranking: ranking_of(order) }
        :use_whats_left => next.scenarios[Int(slot)] = Tried {
          ..was,
          ranking: @using_whats_left(was),
        }
        :set_total(total) => next.scenarios[Int(slot)] = Tried { ..was, total }
        :delete => next.scenarios[Int(slot)] = none
        :publish => {
          (next.ranking, next.total, next.former) = (was.ranking, was.total, was.former)
          next.scenarios[Int(Slot.replaced)] = @live()
        }
      }
    }
  }

  next
}

fn Model.using_whats_left(self, tried: Tried) -> Ranking {
  var funded = @funded_in(tried)
  for (who, level) in tried.ranking {
    is_next = level == funded.count(step => step.0 == who)
    if is_next and @cost(funded) + @of(who).prices[level] <= tried.total {
      funded.push((who, level))
    }
  }

  funded + tried.ranking.filter(step => not funded.has(step))
}

fn Model.change(edit self, who: Who, status: Status) {
  edit request = @requests[Int(who)]
  if request.status() != status { request.history.push(status) }
  request.changes += 1
  live = @live().after_leaving(who)
  (@ranking, @former) = (live.ranking, live.former)
  for edit slot in @scenarios {
    if edit slot is some(tried) { tried = tried.after_leaving(who) }
  }
}

fn Model.allows(self, move: Move) -> Bool {
  is_private =
    move is :start(_, _) | :in_scenario(_, :rank(_) | :use_whats_left | :set_total(_) | :delete)
  if @adoption is not none and not is_private { return move is :reopen }
  match move {
    :hand_in(who) => not @of(who).prices.is_empty() and @of(who).status() is :draft | :returned
    :accept(who) => @of(who).status() is :handed_in
    :send_back(who) => @of(who).status() is :handed_in | :accepted
    :rank(order) => @can_rank(order)
    :use_whats_left => @using_whats_left(@live()) != @ranking
    :adopt => @requests.all(it => it.status() != :handed_in)
    :write(_, _) | :set_total(_) | :reopen => true
    :start(slot, _) => slot != :replaced and @tried(slot) is none
    :in_scenario(slot, :rank(order)) => slot != :replaced and @can_rank(order)
    :in_scenario(slot, :use_whats_left) =>
      slot != :replaced and @tried(slot) is some(it) and @using_whats_left(it) != it.ranking
    :in_scenario(slot, :set_total(_)) => slot != :replaced
    :in_scenario(_, :delete) => true
    :in_scenario(slot, :publish) => @tried(slot) is some(it)
      and (it.total, it.ranking, it.with_kept_places())
        != (@total, @ranking, @live().with_kept_places())
  }
}

fn Model.can_rank(self, order: Order) -> Bool {
  order.all(who => {
    @of(who).status() is :accepted and order.count(it => it == who) <= @of(who).prices.size
  })
}

fn Model.is_as_seen(self, move: Move, seen: Model) -> Bool {
  match move {
    :write(who, _) => @of(who).prices == seen.of(who).prices
    :hand_in(who) | :accept(who) | :send_back(who) => @of(who) == seen.of(who)
    :rank(_) | :use_whats_left | :adopt =>
      @ranking == seen.ranking and @total == seen.total and @accepted() == seen.accepted()
    :set_total(_) => @total == seen.total
    :reopen => @adoption == seen.adoption
    :start(_, none) => true
    :start(_, some(source)) =>
      @tried(source) is some(now) and seen.tried(source)?.number == now.number
    :in_scenario(slot, change) => {
      (some(now), some(was)) = (@tried(slot), seen.tried(slot)) else return false
      match change {
        :set_total(_) => now.number == was.number and now.total == was.total
        :delete => now.looks_like(was)
        :rank(_) | :use_whats_left => now.looks_like(was) and @accepted() == seen.accepted()
        :publish =>
          now.looks_like(was) and @accepted() == seen.accepted() and @live().looks_like(seen.live())
      }
    }
  }
}

fn Model.accepted(self) -> List<Request?> {
  @requests.map(it => if it.status() is :accepted { some(copy it) } else { none })
}

// All that's shown of a department. The director sees `funded`, and the head sees the rest.
data Told {
  prices: List<Int>,
  status: Status,
  history: List<Status>,
  ranked: List<(Int, Bool)> = [],  // each step's place, and whether it's funded
  shortfall: Int? = none,
  funded: Int = 0,
}

// All that's shown of a scenario. `funded` has a sum for each department with an accepted ladder.
data Compared {
  name: Text,
  total: Int,
  ranking: Ranking,
  with_kept_places: Ranking,
  funded: List<Int>,
  gains: Ranking,
  losses: Ranking,
}

data Screens {
  told: List<Told>,
  lines: List<(Who, Int, Bool)>,
  with_kept_places: Ranking,
  total: Int,
  is_adopted: Bool,
  compared: List<Compared>,
}

fn Model.cost(self, steps: [(Who, Int)]) -> Int {
  steps.sum(((who, level)) => Int(@of(who).prices[level]))
}

fn Model.funded_in(self, tried: Tried) -> Ranking {
  var funded = copy tried.ranking
  while @cost(funded) > tried.total { _ = funded.pop() }
  funded
}

fn Model.compared(self, slot: Slot) -> Compared? {
  tried = try @tried(slot)
  (funded, live) = (@funded_in(tried), @funded_in(@live()))
  Compared {
    name: slot.title,
    total: tried.total,
    ranking: tried.ranking,
    with_kept_places: tried.with_kept_places(),
    funded: Who.all
      .filter(who => @of(who).status() is :accepted)
      .map(who => @cost(funded.filter(step => step.0 == who))),
    gains: funded.filter(step => not live.has(step)),
    losses: live.filter(step => not funded.has(step)),
  }
}

fn Model.screens(self) -> Screens {
  var told = @requests.map(it => Told {
    prices: it.prices.map(price => Int(price)),
    status: it.status(),
    history: it.history,
  })

  var lines = List<(Who, Int, Bool)>(), left = @total
  for place, (who, level) in @ranking {
    edit own = told[Int(who)]
    price = own.prices[level]
    left -= price
    lines.push((who, price, left >= 0))
    own.ranked.push((place, left >= 0))
    if left >= 0 { own.funded += price } else if own.shortfall is none { own.shortfall = -left }
  }

  compared = Slot.all.filter_map(slot => @compared(slot))
  Screens {
    told,
    lines,
    with_kept_places: @live().with_kept_places(),
    total: @total,
    is_adopted: @adoption is not none,
    compared,
  }
}

// ## The server

fn office(town: Town, who: Who) -> (TestClient, LadderId) {
  if who is :parks { (town.ann, town.parks) } else { (town.bo, town.roads) }
}

// Returns the call that a screen which was loaded just now would make.
fn call_for(town: Town, move: Move) -> Call {
  Town { director, budget_id, .. } = town
  page = director.send(Server.ranking.one(budget_id))
  match move {
    :write(who, prices) => {
      (head, id) = office(town, who)
      steps = List.filled_by(prices.size, i => Step {
        id: i,
        title: "Work",
        amount: Amount(prices[i]),
        buys: "Work.",
      })

      head.new_call(Server.ladders.save(id, Edit.of(look_at(head, id).steps, steps)))
    }
    :hand_in(who) => {
      (head, id) = office(town, who)
      head.new_call(Server.ladders.hand_in(id, seen_by(head, id), none))
    }
    :accept(who) => {
      (head, id) = office(town, who)
      director.new_call(Server.reviews.accept(id, seen_by(head, id), none))
    }
    :send_back(who) => {
      (head, id) = office(town, who)
      director.new_call(Server.reviews.send_back(id, seen_by(head, id), "No."))
    }
    :rank(order) => {
      turns = order.map(who => office(town, who).1.department_id)
      director.new_call(Server.ranking.arrange(budget_id, Seen.of(page.board.basis()), turns))
    }
    :use_whats_left => {
      offer = leftover.offer_for(page.board) else return refused_call(town)
      director.new_call(Server.ranking.arrange(budget_id, Seen.of(page.board.basis()), offer.turns))
    }
    :set_total(total) => {
      terms = page.budget.terms
      director.new_call(Server.budgets.update(budget_id, Edit.of(terms, Terms { ..terms, total })))
    }
    :adopt => director.new_call(Server.adoption.adopt(budget_id, Seen.of(page.board.basis())))
    :reopen => director.new_call(Server.adoption.reopen(budget_id, Seen.of(page.budget.adopted_at)))
    :start(slot, source) => {
      source_id = source.map(other => find_slot(town, other)?.id.scenario_id else "missing")
      director.new_call(Server.scenario.add(budget_id, slot.title, source_id))
    }
    :in_scenario(slot, change) => match find_slot(town, slot) {
      some(found) => scenario_call(town, found, change)
      none => call_for(town, :start(slot, slot))  // No screen offers that, and this is refused too.
    }
  }
}

// This stands for a press of a button that isn't there.
fn refused_call(town: Town) -> Call { call_for(town, :start(:replaced, none)) }

fn find_slot(town: Town, slot: Slot) -> ShownScenario? {
  compare(town).scenarios.first_where(it => it.scenario.details.name == slot.title)?.scenario
}

fn scenario_call(town: Town, shown: ShownScenario, change: ScenarioMove) -> Call {
  (director, id, details) = (town.director, shown.id, shown.details)
  match change {
    :rank(order) => {
      turns = order.map(who => office(town, who).1.department_id)
      director.new_call(Server.scenario.arrange(id, Seen.of(town.board(id).basis()), turns))
    }
    :use_whats_left => {
      board = town.board(id)
      offer = leftover.offer_for(board) else return refused_call(town)
      director.new_call(Server.scenario.arrange(id, Seen.of(board.basis()), offer.turns))
    }
    :set_total(total) => {
      typed = Edit.of(details, ScenarioDetails { ..details, total })
      director.new_call(Server.scenario.update(id, typed))
    }
    :delete => director.new_call(Server.scenario.delete(Seen.of(shown)))
    :publish => {
      proposal = director.send(Server.publishing.preview(id)).proposal
      director.new_call(Server.publishing.publish(Seen.of(proposal)))
    }
  }
}

fn who_is(department: Str) -> Who { Who.from_name(department.lower_ascii()) else never }

fn shifted(steps: [ShiftedStep]) -> Ranking {
  steps.map(step => (who_is(step.department), Int(step.rung.level)))
}

fn steps_in(town: Town, turns: [Text]) -> Ranking {
  ranking_of(turns.map(id => if id == town.parks.department_id { Who.parks } else { Who.roads }))
}

fn kept_places_in(town: Town, board: Board) -> Ranking {
  steps_in(town, board.lineup.fitted_to(board.turns).turns)
}

fn screens_of(town: Town) -> Screens {
  everyone = town.director.send(Server.overview.one(town.budget_id))
  told = Who.all.map(who => {
    (head, id) = office(town, who)
    page = head.send(Server.ladders.one(id.budget_id, id.department_id))
    Told {
      prices: page.ladder.steps.map(step => Int(step.amount)),
      status: page.ladder.status else :draft,
      history: page.history.events.reversed().map(event => event.status),
      ranked: (page.outcome?.ranked else []).map(step => (Int(step.place), step.is_funded)),
      shortfall: page.outcome?.shortfall,
      funded: everyone.standings[Int(who)].funded else 0,
    }
  })

  board = town.board()
  lines = board.lines().map(line => {
    (who_is(line.department), Int(line.step.amount), line.is_funded)
  })

  compared = compare(town).scenarios.map(it => Compared {
    name: it.scenario.details.name,
    total: it.funding.total,
    ranking: steps_in(town, it.scenario.turns),
    with_kept_places: kept_places_in(town, town.board(it.scenario.id)),
    funded: it.funding.by_department,
    gains: shifted(it.shift.gains),
    losses: shifted(it.shift.losses),
  })

  Screens {
    told,
    lines,
    with_kept_places: kept_places_in(town, board),
    total: everyone.budget.terms.total,
    is_adopted: everyone.budget.adopted_at is not none,
    compared,
  }
}

// ## Comparing them

// Sends the moves `gap` apart, without waiting for replies, and brings the model up to date.
fn play_round(town: Town, edit model: Model, moves: [Move], gap: Duration = 0s) {
  prepared = moves.map(move => call_for(town, move))
  statuses = tasks.map_index(prepared.size, i => {
    wait(gap * i)
    prepared[i].send().status()
  })

  expect statuses.all(status => status == 200 or 400 <= status < 500)
  results = List.filled_by(moves.size, i => (copy moves[i], statuses[i] == 200))
  (possible, shown) = (explanations(model, model, results), screens_of(town))
  expect possible.map(it => it.screens()).has(shown)
  model = possible.first_where(it => it.screens() == shown) else never
  wait(1s)
}

// Returns where each order of the moves ends, if it accepts and refuses the same ones.
fn explanations(model: Model, seen: Model, results: [(Move, Bool)]) -> List<Model> {
  if results.is_empty() { return [model] }
  var found = List<Model>()
  for i, (move, was_accepted) in results {
    next = model.after(move, seen)
    if (next is not none) != was_accepted { continue }
    found += explanations(next else model, seen, results[..i] + results[i + 1..])
  }

  found
}

// Parks is ranked, and can afford two of its three steps. Roads has a draft. Cut has less.
const opening: List<Move> = [
  :set_total(5), :write(:parks, [3, 2, 1]), :hand_in(:parks), :accept(:parks),
  :rank([:parks, :parks, :parks]), :write(:roads, [4, 1]),
  :start(:cut, none), :in_scenario(:cut, :set_total(3)),
]

// Each of these leads on from the one before.
const later: List<Move> = [
  :hand_in(:roads),
  :accept(:roads),
  :rank([:parks, :roads, :parks, :roads]),  // What's left would pay for the second step of Parks.
  :start(:growth, none),
  :in_scenario(:growth, :set_total(6)),
  :adopt,
]

type Stage = Int where 0 <= it <= later.size

fn town_at(stage: Stage) -> (Town, Model) {
  town = new_town()
  var model = Model {}
  for move in opening + later[..stage] { play_round(town, edit model, [move]) }
  (town, model)
}

type Round = List<Move> where 1 <= it.size <= 3
type Rounds = List<Round> where 8 <= it.size <= 16

test "whatever people do at once, the server agrees with the model" (stage: Stage, rounds: Rounds) {
  set_time_limit(5m)
  play(() => {
    var (town, model) = town_at(stage)
    for moves in rounds { play_round(town, edit model, moves) }
    kill()
    start([])
    expect screens_of(town) == model.screens()
  })
}

// Drawn rounds seldom publish a scenario that has live's total and ranking. These moves give it
// those at the end, so that only the kept places can differ.
type Detour = List<Turn> where 3 <= it.size <= 6
type Turn = rank_live(Bool) | rank_growth(Bool) | send_round(Who) | send_back(Who) | publish

test "a scenario is published only if something in it differs from live" (detour: Detour) {
  set_time_limit(5m)
  play(() => {
    var (town, model) = town_at(4)
    orders: List<Order> = [[:parks, :roads, :parks], [:roads, :parks, :parks]]
    publishing = Move.in_scenario(:growth, :publish)
    for turn in detour {
      moves: List<Move> = match turn {
        :rank_live(which) => [:rank(orders[if which { 1 } else { 0 }])]
        :rank_growth(which) => [:in_scenario(:growth, :rank(orders[if which { 1 } else { 0 }]))]
        :send_round(who) => [:send_back(who), :hand_in(who), :accept(who)]
        :send_back(who) => [:send_back(who)]
        :publish => [publishing]
      }

      for move in moves { play_round(town, edit model, [move]) }
    }

    as_live = Move.in_scenario(:growth, :rank(Order(model.ranking.map(step => step.0))))
    for move in [as_live, publishing, publishing] { play_round(town, edit model, [move]) }
  })
}

// Each pair conflicts, though either would be accepted alone at that stage.
const conflicts: List<(Stage, Move, Move)> = [
  (0, :hand_in(:roads), :adopt),
  (0, :hand_in(:roads), :write(:roads, [1])),
  (0, :write(:roads, [2]), :write(:roads, [1])),
  (1, :accept(:roads), :write(:roads, [1])),
  (1, :accept(:roads), :send_back(:roads)),
  (1, :accept(:roads), :rank([:parks])),
  (2, :rank([:roads, :roads]), :write(:roads, [1])),
  (2, :rank([:roads, :roads]), :send_back(:roads)),
  (2, :rank([:roads, :roads]), :rank([:parks])),
  (2, :rank([:roads, :roads]), :set_total(9)),
  (3, :adopt, :write(:roads, [1])),
  (3, :adopt, :send_back(:roads)),
  (3, :adopt, :rank([:roads])),
  (3, :adopt, :set_total(9)),
  (3, :send_back(:roads), :write(:roads, [1])),
  (6, :reopen, :reopen),
  (0, :start(:growth, none), :start(:growth, :cut)),
  (0, :start(:growth, :cut), :in_scenario(:cut, :delete)),
  (0, :in_scenario(:cut, :rank([:parks])), :write(:parks, [1])),
  (0, :in_scenario(:cut, :publish), :in_scenario(:cut, :rank([:parks]))),
  (0, :in_scenario(:cut, :publish), :in_scenario(:cut, :set_total(9))),
  (0, :in_scenario(:cut, :publish), :in_scenario(:cut, :delete)),
  (0, :in_scenario(:cut, :publish), :rank([:parks])),
  (0, :in_scenario(:cut, :publish), :set_total(9)),
  (0, :in_scenario(:cut, :publish), :write(:parks, [1])),
  (0, :in_scenario(:cut, :publish), :in_scenario(:cut, :publish)),
  (1, :in_scenario(:cut, :publish), :accept(:roads)),
  (3, :in_scenario(:cut, :publish), :adopt),
  (3, :use_whats_left, :use_whats_left),
  (3, :use_whats_left, :set_total(9)),
  (3, :use_whats_left, :rank([:parks])),
  (3, :use_whats_left, :write(:parks, [3, 3])),
  (3, :use_whats_left, :adopt),
  (3, :use_whats_left, :in_scenario(:cut, :publish)),
  (4, :in_scenario(:growth, :use_whats_left), :in_scenario(:growth, :set_total(9))),
  (5, :in_scenario(:growth, :use_whats_left), :in_scenario(:growth, :publish)),
  (4, :in_scenario(:growth, :use_whats_left), :write(:parks, [3, 3])),
]

test "of two calls that conflict, either may arrive while the other is being saved" {
  set_time_limit(5m)
  (stage, one, other) = conflicts[each(0..conflicts.size)]
  moves: List<Move> = each([one, other], [other, one])
  gap = each(0ms, 5ms)
  play(() => {
    var (town, model) = town_at(stage)
    expect moves.all(move => model.after(move, model) is not none)
    set_disk_fault(:slow(20ms))
    simulate(only: [], () => play_round(town, edit model, moves, gap))
  })
}
