// The town that most scenes take place in, and the calls that its people often make.
import calls { Edit, Seen }
import server/scenarios { TestClient }
import ../../share/board { Board }
import ../../share/funding { Amount, Total }
import ../../share/steps { Step }
import ../adoption
import ../budgets
import ../departments { DepartmentDetails }
import ../ladders { ShownLadder }
import ../ranking
import ../reviews
import ../scenario
import ../state { LadderId, Name, ScenarioId, Terms }
import ./accounts { invited, signed_in }
import ./plans { change_scenario }

// Ann heads Parks, and Bo heads Roads. The budget has $1,000.
pub data Town {
  director: TestClient,
  ann: TestClient,
  bo: TestClient,
  budget_id: Text,
  parks: LadderId,
  roads: LadderId,
  library: LadderId? = none,  // Only a city has one.
}

pub fn new_town() -> Town {
  (director, (ann, ann_id), (bo, bo_id)) = (signed_in("director"), invited("ann"), invited("bo"))
  budget_id = add_budget(director, "2028", 1_000)
  parks = LadderId { budget_id, department_id: add_department(director, "Parks", ann_id) }
  roads = LadderId { budget_id, department_id: add_department(director, "Roads", bo_id) }
  Town { director, ann, bo, budget_id, parks, roads }
}

pub fn accepted_town() -> Town {
  town = new_town()
  submit(town.ann, town.parks, parks_steps())
  submit(town.bo, town.roads, roads_steps())
  approve(town.director, town.parks)
  approve(town.director, town.roads)
  town
}

// Mowing, Potholes and Pool come to $950. Paving doesn't fit, though Flowers, which is last, would.
pub fn ranked_town() -> Town {
  town = accepted_town()
  town.rank("prprp")
  town
}

// ## Ladders

pub fn steps_of(requests: [(Str, Amount)]) -> List<Step> {
  List.filled_by(requests.size, id => {
    (title, amount) = requests[id]
    Step { id, title, amount, buys: "{title} for a year." }
  })
}

pub fn parks_steps() -> List<Step> { steps_of([("Mowing", 300), ("Pool", 250), ("Flowers", 20)]) }
pub fn roads_steps() -> List<Step> { steps_of([("Potholes", 400), ("Paving", 180)]) }

pub fn address_of(id: LadderId) -> Text { "/budgets/{id.budget_id}/ladders/{id.department_id}" }

pub fn look_at(person: TestClient, id: LadderId) -> ShownLadder {
  person.send(Server.ladders.one(id.budget_id, id.department_id)).ladder
}

pub fn seen_by(person: TestClient, id: LadderId) -> Seen<Int> {
  Seen.of(look_at(person, id).revision)
}

pub fn write(head: TestClient, id: LadderId, steps: List<Step>) {
  _ = head.send(Server.ladders.save(id, Edit.of(look_at(head, id).steps, steps)))
}

pub fn submit(head: TestClient, id: LadderId, steps: List<Step>) {
  write(head, id, steps)
  head.send(Server.ladders.hand_in(id, seen_by(head, id), none))
}

pub fn approve(director: TestClient, id: LadderId) {
  director.send(Server.reviews.accept(id, seen_by(director, id), none))
}

pub fn reject(director: TestClient, id: LadderId) {
  director.send(Server.reviews.send_back(id, seen_by(director, id), "That's too much."))
}

// ## What the director does

pub fn add_budget(director: TestClient, name: Name, total: Total) -> Text {
  director.send(Server.budgets.add(Terms { name, total }, "USD"))
}

pub fn add_department(director: TestClient, name: Name, head_id: Text?) -> Text {
  director.send(Server.departments.add(DepartmentDetails { name, head_id }))
}

// The same town, with another of its directors making these calls.
pub fn Town.run_by(self, director: TestClient) -> Town { Town { ..self, director } }

// Invites Eve as a second director.
pub fn Town.run_by_eve(self) -> Town { @run_by(invited("eve", :director).0) }

pub fn Town.change_parks(self, make_edit: fn(edit DepartmentDetails)) {
  (id, listed) = (@parks.department_id, @director.send(Server.departments.list()))
  was = copy (listed.first_where(it => it.id == id) else never).details
  var now = copy was
  make_edit(edit now)
  _ = @director.send(Server.departments.update(id, Edit.of(was, now)))
}

pub fn Town.adopt(self) {
  @director.send(Server.adoption.adopt(@budget_id, Seen.of(@board().basis())))
}

pub fn Town.reopen(self) {
  adopted_at = @director.send(Server.ranking.one(@budget_id)).budget.adopted_at
  @director.send(Server.adoption.reopen(@budget_id, Seen.of(adopted_at)))
}

// ## Live and the scenarios

// Each letter is a turn for the department that starts with it.
pub fn Town.turns(self, letters: Str) -> List<Text> {
  letters.bytes.map(letter => match letter {
    'p' => copy @parks.department_id
    'r' => copy @roads.department_id
    else => @library?.department_id else panic("this town has no library")
  })
}

// This and the rest work on live, unless `plan` is a scenario.
pub fn Town.board(self, plan: ScenarioId? = none) -> Board {
  match plan {
    some(id) => @director.send(Server.scenario.one(id)).board
    none => @director.send(Server.ranking.one(@budget_id)).board
  }
}

pub fn Town.ranked_titles(self, plan: ScenarioId? = none) -> Text {
  @board(plan).lines().map(line => Text(line.step.title)).join(" ")
}

pub fn Town.rank(self, letters: Str, plan: ScenarioId? = none) {
  (seen, turns) = (Seen.of(@board(plan).basis()), @turns(letters))
  match plan {
    some(id) => @director.send(Server.scenario.arrange(id, seen, turns))
    none => @director.send(Server.ranking.arrange(@budget_id, seen, turns))
  }
}

pub fn Town.set_total(self, total: Total, plan: ScenarioId? = none) {
  if plan is some(id) {
    return change_scenario(self, id, details => { details.total = total })
  }

  terms = @director.send(Server.ranking.one(@budget_id)).budget.terms
  _ = @director.send(Server.budgets.update(@budget_id, Edit.of(terms, Terms { ..terms, total })))
}
