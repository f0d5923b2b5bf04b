// Ladders leave the ranking, and a director puts them back.
import calls { Seen }
import random
import test_tabs { BrowserTab, css }
import server/scenarios { TestClient }
import ../share/funding { Amount }
import ../share/steps { Step }
import ./departments { add_department }
import ./ladders
import ./main { play }
import ./people { invited }
import ./ranking
import ./state { LadderId }
import ./town { Town, approve, figures, look_at, new_town, reject, steps_of, submit, write }

with scenarios

// A department, with the ladder that it first hands in.
data Office { name: Text, head: TestClient, id: LadderId, steps: List<Step> }

fn Office.shortfall(self) -> Int? {
  @head.send(Server.ladders.one(@id.budget_id, @id.department_id)).outcome?.shortfall
}

data City { town: Town, parks: Office, roads: Office, library: Office }

const first_ranking = "Mowing Potholes Weekdays Pool Paving Saturdays"

// The first four steps take all of the $1,000.
fn ranked_city() -> City {
  (town, (cy, cy_id)) = (new_town(), invited("cy"))
  library_id = add_department(town.director, "Library", cy_id)
  city = City {
    town,
    parks: Office {
      name: "Parks",
      head: town.ann,
      id: town.parks,
      steps: steps_of([("Mowing", 300), ("Pool", 100)]),
    },
    roads: Office {
      name: "Roads",
      head: town.bo,
      id: town.roads,
      steps: steps_of([("Potholes", 400), ("Paving", 250)]),
    },
    library: Office {
      name: "Library",
      head: cy,
      id: LadderId { budget_id: town.budget_id, department_id: library_id },
      steps: steps_of([("Weekdays", 200), ("Saturdays", 50)]),
    },
  }

  for office in city.offices("prl") { city.accept(office, office.steps) }
  city.rank("prlprl")
  city
}

// Each letter is a department's first.
fn City.offices(self, letters: Str) -> List<Office> {
  letters.bytes.map(letter => match letter {
    'p' => copy @parks
    'r' => copy @roads
    else => copy @library
  })
}

fn City.rank(self, letters: Str) {
  turns = @offices(letters).map(office => copy office.id.department_id)
  @town.director.send(
    Server.ranking.arrange(@town.budget_id, Seen.of(@town.board().basis()), turns)
  )
}

fn City.accept(self, office: Office, steps: List<Step>) {
  submit(office.head, office.id, steps)
  approve(@town.director, office.id)
}

// Presses a department's offer, and returns the places that it named.
fn put_back(tab: BrowserTab, office: Office) -> Text {
  tab.reload()
  row = tab.texts(css(".waiting small:first-child")).find(office.name) else panic("isn't waiting")
  button = css(".waiting li:nth-child({row + 1}) .link")
  offer = tab.texts(button).join("")
  tab.click(button)
  offer.replace("Put the ladder back at ", "")
}

test "two returned ladders are put back in the order that they left" with test_tabs {
  play(() => {
    city = ranked_city()
    tab = city.town.director.open_tab("/")
    for office in city.offices("pr") { reject(city.town.director, office.id) }

    city.accept(city.parks, city.parks.steps)
    expect put_back(tab, city.parks) == "1, 3"
    expect city.town.ranked_titles() == "Mowing Weekdays Pool Saturdays"

    city.accept(city.roads, city.roads.steps)
    expect put_back(tab, city.roads) == "2, 5"
    expect city.town.ranked_titles() == first_ranking
    expect tab.is_visible("Roads has its places back.") and figures(tab)[1] == "$1,000"
    expect city.roads.shortfall() == 250 and city.library.shortfall() == 300
  })
}

// ## Against a plain list

type Who = parks | roads | library
type Length = Int where 1 <= it <= 3
type Action = send_back(Who) | rewrite(Who, Length) | put_back(Who) | put_back_and_undo(Who)
type Actions = List<Action> where 8 <= it.size <= 16

fn numbered_steps(who: Who, length: Length, amount: Amount) -> List<Step> {
  List.filled_by(length, id => Step { id, title: "{who.name}{id}", amount, buys: "Something." })
}

// `order` is the director's, less the places that shorter ladders have given up.
data Model { order: List<(Who, Int)>, out: List<Who> = [] }

fn Model.ranked(self) -> List<(Who, Int)> { @order.filter(((who, _)) => not @out.has(who)) }

fn Model.titles(self) -> Text {
  @ranked().map(((who, level)) => "{who.name}{level}").join(" ")
}

fn Model.places(self, who: Who) -> Text {
  ranked = @ranked()
  List.filled_by(ranked.size, i => i).filter(i => ranked[i].0 == who).map(i => "{i + 1}").join(", ")
}

fn Model.with_back(self, back: Who, length: Int) -> Model {
  Model {
    order: @order.filter(((who, level)) => who != back or level < length),
    out: @out.filter(who => who != back),
  }
}

test "however ladders leave and come back, the ranked steps stay in the director's order" (
  seed: u32,
  actions: Actions,
) with test_tabs {
  set_time_limit(5m)
  play(() => {
    city = ranked_city()
    (offices, tab) = (city.offices("prl"), city.town.director.open_tab("/"))
    var turns: List<Who> = Who.all[..] + Who.all, rng = random.new(seed)
    rng.shuffle(edit turns)
    for who in Who.all { city.accept(offices[Int(who)], numbered_steps(who, 2, 100)) }
    city.rank(turns.map(who => Text(who.name[..1])).join(""))

    var model = Model {
      order: List.filled_by(
        turns.size,
        i => (turns[i], Int(turns[..i].count(it => it == turns[i]))),
      ),
    }

    for i, action in actions + Who.all.map(who => Action.put_back(who)) {
      match action {
        :send_back(who) | :rewrite(who, _) => {
          office = offices[Int(who)]
          if action is :rewrite(_, length) {
            write(office.head, office.id, numbered_steps(who, length, amount: i + 1))
          } else {
            reject(city.town.director, office.id)
          }

          city.accept(office, look_at(office.head, office.id).steps)
          model.out.push(who)
        }
        :put_back(who) | :put_back_and_undo(who) => if model.out.has(who) {
          office = offices[Int(who)]
          next = model.with_back(who, look_at(office.head, office.id).steps.size)
          expect put_back(tab, office) == next.places(who)
          if action is :put_back(_) { model = next } else { tab.click("Undo") }
        }
      }

      expect city.town.ranked_titles() == model.titles()
    }
  })
}
