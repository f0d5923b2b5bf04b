// A town with three ranked departments, for scenes in which ladders leave and come back.
import calls { Seen }
import test_tabs { BrowserTab, css }
import server/scenarios { TestClient }
import ../share/steps { Step }
import ./departments { add_department }
import ./ladders
import ./people { invited }
import ./ranking
import ./state { LadderId }
import ./town { Town, approve, new_town, reject, steps_of, submit }

// A department, with the ladder that it first hands in.
pub data Office { name: Text, head: TestClient, id: LadderId, steps: List<Step> }

pub fn Office.shortfall(self) -> Int? {
  @head.send(Server.ladders.one(@id.budget_id, @id.department_id)).outcome?.shortfall
}

pub data City { town: Town, parks: Office, roads: Office, library: Office }

pub const first_ranking = "Mowing Potholes Weekdays Pool Paving Saturdays"

// The first four steps take all of the $1,000.
pub fn ranked_city() -> City {
  (town, (cy, cy_id)) = (new_town(), invited("cy"))
  library_id = add_department(town.director, "Library", cy_id)
  city = City {
    town,
    parks: Office {
      name: "Parks",
      head: town.ann,
      id: town.parks,
      steps: steps_of([("Mowing", 300), ("Pool", 100)]),
    },
    roads: Office {
      name: "Roads",
      head: town.bo,
      id: town.roads,
      steps: steps_of([("Potholes", 400), ("Paving", 250)]),
    },
    library: Office {
      name: "Library",
      head: cy,
      id: LadderId { budget_id: town.budget_id, department_id: library_id },
      steps: steps_of([("Weekdays", 200), ("Saturdays", 50)]),
    },
  }

  for office in city.offices("prl") { city.accept(office, office.steps) }
  city.rank("prlprl")
  city
}

// The first three steps take $900 of the $1,060, and Paving doesn't fit.
pub fn stranded_city() -> City {
  city = ranked_city()
  city.accept(city.library, steps_of([("Weekdays", 200), ("Saturdays", 50), ("Sundays", 60)]))
  city.rank("prlrpll")
  city.town.set_total(1_060)
  city
}

// Each letter is a department's first.
pub fn City.offices(self, letters: Str) -> List<Office> {
  letters.bytes.map(letter => match letter {
    'p' => copy @parks
    'r' => copy @roads
    else => copy @library
  })
}

pub fn City.turns(self, letters: Str) -> List<Text> {
  @offices(letters).map(office => copy office.id.department_id)
}

pub fn City.rank(self, letters: Str) {
  turns = @turns(letters)
  @town.director.send(
    Server.ranking.arrange(@town.budget_id, Seen.of(@town.board().basis()), turns)
  )
}

pub fn City.accept(self, office: Office, steps: List<Step>) {
  submit(office.head, office.id, steps)
  approve(@town.director, office.id)
}

// Returns each ladder in turn, and accepts it again unchanged.
pub fn City.send_round(self, letters: Str) {
  for office in @offices(letters) {
    reject(@town.director, office.id)
    @accept(office, office.steps)
  }
}

// The places that each offer names.
pub fn offers(tab: BrowserTab, within: Str = ".waiting") -> List<Text> {
  tab.texts(css("{within} .link")).map(offer => offer.replace("Put the ladder back at ", ""))
}

// Presses a department's offer, and returns the places that it named.
pub fn put_back(tab: BrowserTab, office: Office) -> Text {
  tab.reload()
  row = tab.texts(css(".waiting small:first-child")).find(office.name) else panic("isn't waiting")
  item = ".waiting li:nth-child({row + 1})"
  [places] = offers(tab, within: item) else panic("has no offer")
  tab.click(css("{item} .link"))
  places
}
