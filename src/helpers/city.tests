// A town with three ranked departments, for scenes in which ladders leave and come back.
import calls { Seen }
import server/scenarios { TestClient }
import ../../share/steps { Step }
import ../ladders
import ../ranking
import ../state { LadderId, ScenarioId }
import ./accounts { invited }
import ./plans { copy_of, rank_in, type_total }
import ./town { Town, add_department, approve, new_town, reject, steps_of, submit }

// A department, with the ladder that it first hands in.
pub data Office { name: Text, head: TestClient, id: LadderId, steps: List<Step> }

pub fn Office.shortfall(self) -> Int? {
  @head.send(Server.ladders.one(@id.budget_id, @id.department_id)).outcome?.shortfall
}

pub data City { town: Town, parks: Office, roads: Office, library: Office }

pub const first_ranking = "Mowing Potholes Weekdays Pool Paving Saturdays"

// The first four steps take all of the $1,000.
pub fn ranked_city() -> City {
  (town, (cy, cy_id)) = (new_town(), invited("cy"))
  library_id = add_department(town.director, "Library", cy_id)
  city = City {
    town,
    parks: Office {
      name: "Parks",
      head: town.ann,
      id: town.parks,
      steps: steps_of([("Mowing", 300), ("Pool", 100)]),
    },
    roads: Office {
      name: "Roads",
      head: town.bo,
      id: town.roads,
      steps: steps_of([("Potholes", 400), ("Paving", 250)]),
    },
    library: Office {
      name: "Library",
      head: cy,
      id: LadderId { budget_id: town.budget_id, department_id: library_id },
      steps: steps_of([("Weekdays", 200), ("Saturdays", 50)]),
    },
  }

  for office in city.offices("prl") { city.accept(office, office.steps) }
  city.rank("prlprl")
  city
}

pub const cut_ranking = "Mowing Potholes Weekdays Saturdays Pool Paving"

// The ranked city with a scenario, Cut, which has $950, and Saturdays just ahead of Pool.
pub fn city_with_cut() -> (City, ScenarioId) {
  city = ranked_city()
  cut = copy_of(city.town, none, "Cut")
  type_total(city.town, cut, 950)
  rank_in(city, cut, "prllpr")
  (city, cut)
}

pub const stranded_ranking = "Mowing Potholes Weekdays Paving Pool Saturdays Sundays"

// The first three steps take $900 of the $1,060, and Paving doesn't fit.
pub fn stranded_city() -> City {
  city = ranked_city()
  city.accept(city.library, steps_of([("Weekdays", 200), ("Saturdays", 50), ("Sundays", 60)]))
  city.rank("prlrpll")
  city.town.set_total(1_060)
  city
}

// Each letter is a department's first.
pub fn City.offices(self, letters: Str) -> List<Office> {
  letters.bytes.map(letter => match letter {
    'p' => copy @parks
    'r' => copy @roads
    else => copy @library
  })
}

pub fn City.turns(self, letters: Str) -> List<Text> {
  @offices(letters).map(office => copy office.id.department_id)
}

pub fn City.rank(self, letters: Str) {
  turns = @turns(letters)
  @town.director.send(
    Server.ranking.arrange(@town.budget_id, Seen.of(@town.board().basis()), turns)
  )
}

pub fn City.accept(self, office: Office, steps: List<Step>) {
  submit(office.head, office.id, steps)
  approve(@town.director, office.id)
}

// Returns each ladder in turn, and accepts it again unchanged.
pub fn City.send_round(self, letters: Str) {
  for office in @offices(letters) {
    reject(@town.director, office.id)
    @accept(office, office.steps)
  }
}
