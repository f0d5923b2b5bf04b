// A town with three ranked departments, for scenes in which ladders leave and come back.
import server/scenarios { TestClient }
import ../../share/steps { Step }
import ../ladders
import ../state { LadderId, ScenarioId }
import ./accounts { invited }
import ./plans { copy_of }
import ./town { Town, add_department, approve, new_town, reject, steps_of, submit }

// A department, with the ladder that it first hands in.
pub data Office { name: Text, head: TestClient, id: LadderId, steps: List<Step> }

pub fn Office.shortfall(self) -> Int? {
  @head.send(Server.ladders.one(@id.budget_id, @id.department_id)).outcome?.shortfall
}

pub data City { town: Town, parks: Office, roads: Office, library: Office }

pub const first_ranking = "Mowing Potholes Weekdays Pool Paving Saturdays"

// The first four steps take all of the $1,000.
pub fn ranked_city() -> City {
  (town, (cy, cy_id)) = (new_town(), invited("cy"))
  department_id = add_department(town.director, "Library", cy_id)
  library = LadderId { budget_id: town.budget_id, department_id }
  city = City {
    town: Town { ..town, library },
    parks: Office {
      name: "Parks",
      head: town.ann,
      id: town.parks,
      steps: steps_of([("Mowing", 300), ("Pool", 100)]),
    },
    roads: Office {
      name: "Roads",
      head: town.bo,
      id: town.roads,
      steps: steps_of([("Potholes", 400), ("Paving", 250)]),
    },
    library: Office {
      name: "Library",
      head: cy,
      id: library,
      steps: steps_of([("Weekdays", 200), ("Saturdays", 50)]),
    },
  }

  for office in city.offices("prl") { city.accept(office, office.steps) }
  city.town.rank("prlprl")
  city
}

pub const cut_ranking = "Mowing Potholes Weekdays Saturdays Pool Paving"

// The ranked city with a scenario, Cut, which has $950, and Saturdays just ahead of Pool.
pub fn city_with_cut() -> (City, ScenarioId) {
  city = ranked_city()
  cut = copy_of(city.town, none, "Cut")
  city.town.set_total(950, plan: cut)
  city.town.rank("prllpr", plan: cut)
  (city, cut)
}

pub const stranded_ranking = "Mowing Potholes Weekdays Paving Pool Saturdays Sundays"

// The first three steps take $900 of the $1,060, and Paving doesn't fit.
pub fn stranded_city() -> City {
  city = ranked_city()
  city.accept(city.library, steps_of([("Weekdays", 200), ("Saturdays", 50), ("Sundays", 60)]))
  city.town.rank("prlrpll")
  city.town.set_total(1_060)
  city
}

// Each letter is a department's first.
pub fn City.offices(self, letters: Str) -> List<Office> {
  letters.bytes.map(letter => match letter {
    'p' => copy @parks
    'r' => copy @roads
    else => copy @library
  })
}

pub fn City.accept(self, office: Office, steps: List<Step>) {
  submit(office.head, office.id, steps)
  approve(@town.director, office.id)
}

// Returns each ladder in turn, and accepts it again unchanged.
pub fn City.send_round(self, letters: Str) {
  for office in @offices(letters) {
    reject(@town.director, office.id)
    @accept(office, office.steps)
  }
}
