// Ladders leave the ranking, and a director puts them back.
import calls { Edit }
import random
import tasks
import test_tabs { css }
import server/scenarios { becomes_true, kill, start, wait }
import ../share/funding { Amount }
import ../share/steps { Step }
import ./ladders
import ./main { play }
import ./helpers/city { first_ranking, ranked_city }
import ./helpers/pages { figures, offers, put_back }
import ./helpers/town { look_at, reject, steps_of, write }

with scenarios

test "two returned ladders are put back in the order that they left" with test_tabs {
  play(() => {
    city = ranked_city()
    tab = city.town.director.open_tab("/")
    for office in city.offices("pr") { reject(city.town.director, office.id) }

    city.accept(city.parks, city.parks.steps)
    expect put_back(tab, city.parks) == "1, 3"
    expect city.town.ranked_titles() == "Mowing Weekdays Pool Saturdays"

    city.accept(city.roads, city.roads.steps)
    expect put_back(tab, city.roads) == "2, 5"
    expect city.town.ranked_titles() == first_ranking
    expect tab.is_visible("Roads has its places back.") and figures(tab)[1] == "$1,000"
    expect city.roads.shortfall() == 250 and city.library.shortfall() == 300
  })
}

test "two returned ladders are put back in the other order" with test_tabs {
  play(() => {
    city = ranked_city()
    city.send_round("pr")
    tab = city.town.director.open_tab("/")
    expect put_back(tab, city.roads) == "1, 3"
    expect city.town.ranked_titles() == "Potholes Weekdays Paving Saturdays"
    expect put_back(tab, city.parks) == "1, 4"
    expect city.town.ranked_titles() == first_ranking
  })
}

test "an emptied ranking comes back after a restart, in every order" with test_tabs {
  set_time_limit(5m)
  leaving = each("prl", "plr", "rpl", "rlp", "lpr", "lrp")
  returning = each("prl", "plr", "rpl", "rlp", "lpr", "lrp")
  play(() => {
    city = ranked_city()
    for office in city.offices(leaving) {
      write(office.head, office.id, office.steps.map(step => Step { ..step, buys: "New words." }))
    }

    expect city.town.ranked_titles() == ""
    kill()
    start([])
    tab = city.town.director.open_tab("/budgets/{city.town.budget_id}/ranking")
    for office in city.offices(returning) {
      city.accept(office, look_at(office.head, office.id).steps)
      _ = put_back(tab, office)
    }

    expect city.town.ranked_titles() == first_ranking
  })
}

test "a ladder leaves while another is still out" with test_tabs {
  play(() => {
    city = ranked_city()
    city.send_round("pr")
    tab = city.town.director.open_tab("/")
    _ = put_back(tab, city.parks)
    city.send_round("l")
    expect put_back(tab, city.roads) == "2, 4"
    expect city.town.ranked_titles() == "Mowing Potholes Pool Paving"
    expect put_back(tab, city.library) == "3, 6"
    expect city.town.ranked_titles() == first_ranking
  })
}

test "a shorter ladder gives up its last place, and a longer one's new step waits" with test_tabs {
  play(() => {
    city = ranked_city()
    city.accept(city.parks, steps_of([("Mowing", 300)]))
    city.accept(city.roads, steps_of([("Potholes", 400), ("Paving", 250), ("Signs", 30)]))
    tab = city.town.director.open_tab("/")
    for office in city.offices(each("pr", "rp")) { _ = put_back(tab, office) }
    expect city.town.ranked_titles() == "Mowing Potholes Weekdays Paving Saturdays"
    expect tab.texts(css(".waiting strong")) == ["Signs"] and offers(tab).is_empty()
    expect figures(tab)[1] == "$900" and city.roads.shortfall() == 150
  })
}

test "putting a ladder back is undone, and it keeps its places" with test_tabs {
  play(() => {
    city = ranked_city()
    city.send_round("pr")
    tab = city.town.director.open_tab("/")
    _ = put_back(tab, city.parks)
    tab.click("Undo")
    expect city.town.ranked_titles() == "Weekdays Saturdays"
    for office in city.offices("rp") { _ = put_back(tab, office) }
    expect city.town.ranked_titles() == first_ranking
  })
}

test "ranking the waiting steps is undone, and their ladders keep their places" with test_tabs {
  play(() => {
    city = ranked_city()
    city.send_round("pr")
    tab = city.town.director.open_tab("/")
    tab.click("Rank them all, minimums first")
    tab.click("Undo")
    for office in city.offices("pr") { _ = put_back(tab, office) }
    expect city.town.ranked_titles() == first_ranking
  })
}

test "after a move, a ladder takes the places that it's offered" with test_tabs {
  play(() => {
    city = ranked_city()
    city.send_round("p")
    city.town.rank("rllr")
    expect put_back(city.town.director.open_tab("/"), city.parks) == "1, 4"
    expect city.town.ranked_titles() == "Mowing Potholes Weekdays Pool Saturdays Paving"
  })
}

test "ladders that leave after a move come back to the ranking as it was moved" with test_tabs {
  play(() => {
    city = ranked_city()
    city.send_round("p")
    city.town.rank("lrrl")
    city.send_round("rl")
    tab = city.town.director.open_tab("/")
    for office in city.offices(each("rl", "lr")) { _ = put_back(tab, office) }
    expect city.town.ranked_titles() == "Weekdays Potholes Paving Saturdays"
  })
}

test "steps that a director takes out by hand aren't offered their places" with test_tabs {
  play(() => {
    city = ranked_city()
    city.send_round("r")
    city.town.rank("ll")
    tab = city.town.director.open_tab("/")
    expect tab.texts(css(".waiting strong")) == ["Mowing", "Potholes"] and offers(tab) == ["1, 3"]
  })
}

test "an offer follows a press that hasn't been saved yet" with test_tabs {
  play(() => {
    city = ranked_city()
    city.send_round("pl")
    tab = city.town.director.open_tab("/")
    tab.set_network(each(:late_request(3s), :lost_request(1), :lost_reply(1)))
    expect offers(tab) == ["2, 4", "1, 3"]
    tab.click("Put the ladder back at 1, 3")
    tab.click("Put the ladder back at 3, 6")
    wait(45s)
    expect city.town.ranked_titles() == first_ranking
  })
}

test "a press that another ladder's leaving overtakes is refused, and loses no places"
    with test_tabs {
  play(() => {
    city = ranked_city()
    city.send_round("p")
    tab = city.town.director.open_tab("/")
    tab.set_network(:late_request(5s), only: "/_calls/ranking/arrange")
    tab.click("Put the ladder back at 1, 4")
    city.send_round("r")
    expect becomes_true(20s, () => tab.has_text(css("body"), "so that wasn't saved"))
    expect not tab.is_visible("Parks has its places back.")
    tab.set_network(:ok)
    wait(10s)
    expect city.town.ranked_titles() == "Weekdays Saturdays"
    for office in city.offices("pr") { _ = put_back(tab, office) }
    expect city.town.ranked_titles() == first_ranking
  })
}

test "a change keeps its news and its Undo only if it's saved" with test_tabs {
  set_time_limit(5m)
  presses: List<Text> = each(
    ["Put the ladder back at 1, 4"],
    ["Rank them all, minimums first"],
    ["Options for Paving (Roads)", "Move to the top"],
    ["Options for Paving (Roads)", "Take out of the ranking"],
    ["Rank the next step of Parks", "Rank them all, minimums first"],
  )
  is_overtaken = each(false, true)
  play(() => {
    city = ranked_city()
    city.send_round("p")
    tab = city.town.director.open_tab("/")
    tab.set_network(:late_request(1s), only: "/_calls/ranking/arrange")
    for press in presses { tab.click(press) }
    if is_overtaken { city.town.set_total(900) }
    wait(3s)
    expect tab.has_text(css("body"), "so that wasn't saved") == is_overtaken
    expect tab.is_visible("Undo") != is_overtaken
  })
}

test "ladders that leave at once all keep their places, even if the server crashes" {
  set_time_limit(5m)
  play(() => {
    city = ranked_city()
    (offices, before) = (city.offices("prl"), city.town.board().turns)
    _ = simulate(() => tasks.map_index(offices.size, i => {
      change = Edit.of(offices[i].steps, steps_of([("Less", 1), ("More", 2)]))
      offices[i].head.post_call(Server.ladders.save(offices[i].id, change))
    }))

    board = city.town.board()
    expect board.lineup.fitted_to(board.turns).turns == before
  })
}

// ## Against a plain list

type Who = parks | roads | library
type Length = Int where 1 <= it <= 3
type Action = send_back(Who) | rewrite(Who, Length) | put_back(Who) | put_back_and_undo(Who)
type Actions = List<Action> where 8 <= it.size <= 16

fn numbered_steps(who: Who, length: Length, amount: Amount) -> List<Step> {
  List.filled_by(length, id => Step { id, title: "{who.name}{id}", amount, buys: "Something." })
}

// `order` is the director's, less the places that shorter ladders have given up.
data Model { order: List<(Who, Int)>, out: List<Who> = [] }

fn Model.ranked(self) -> List<(Who, Int)> { @order.filter(((who, _)) => not @out.has(who)) }

fn Model.titles(self) -> Text {
  @ranked().map(((who, level)) => "{who.name}{level}").join(" ")
}

fn Model.places(self, who: Who) -> Text {
  ranked = @ranked()
  List.filled_by(ranked.size, i => i).filter(i => ranked[i].0 == who).map(i => "{i + 1}").join(", ")
}

fn Model.with_back(self, back: Who, length: Int) -> Model {
  Model {
    order: @order.filter(((who, level)) => who != back or level < length),
    out: @out.filter(who => who != back),
  }
}

test "however ladders leave and come back, the ranked steps stay in the director's order" (
  seed: u32,
  actions: Actions,
) with test_tabs {
  set_time_limit(5m)
  play(() => {
    city = ranked_city()
    (offices, tab) = (city.offices("prl"), city.town.director.open_tab("/"))
    var turns: List<Who> = Who.all[..] + Who.all, rng = random.new(seed)
    rng.shuffle(edit turns)
    for who in Who.all { city.accept(offices[Int(who)], numbered_steps(who, 2, 100)) }
    city.town.rank(turns.map(who => Text(who.name[..1])).join(""))

    var model = Model {
      order: List.filled_by(
        turns.size,
        i => (turns[i], Int(turns[..i].count(it => it == turns[i]))),
      ),
    }

    for i, action in actions + Who.all.map(who => Action.put_back(who)) {
      match action {
        :send_back(who) | :rewrite(who, _) => {
          office = offices[Int(who)]
          if action is :rewrite(_, length) {
            write(office.head, office.id, numbered_steps(who, length, amount: i + 1))
          } else {
            reject(city.town.director, office.id)
          }

          city.accept(office, look_at(office.head, office.id).steps)
          model.out.push(who)
        }
        :put_back(who) | :put_back_and_undo(who) => if model.out.has(who) {
          office = offices[Int(who)]
          next = model.with_back(who, look_at(office.head, office.id).steps.size)
          expect put_back(tab, office) == next.places(who)
          if action is :put_back(_) { model = next } else { tab.click("Undo") }
        }
      }

      expect city.town.ranked_titles() == model.titles()
    }
  })
}
