import calls { Seen }
import tasks
import server/scenarios { checkpoint, kill, start, wait }
import ./ladders
import ./main { play }
import ./people
import ./helpers/accounts { invited }
import ./helpers/council { Council, mowing, new_council }
import ./helpers/outbox { handed_in, last_handed_in }
import ./helpers/town {
  address_of, approve, new_town, parks_steps, reject, roads_steps, seen_by, submit, write,
}

with scenarios

// Returns the mail that `act` causes, each as its reader's name and its text on one line.
fn mail_after(act: fn()) -> List<Text> {
  since = checkpoint()
  act()
  wait(20s)
  ["director", "ann", "bo"].flat_map(name => {
    since.outgoing_calls("MAIL {name}@example.com")
      .map(call => "{name} < {call.body.words().list().join(" ")}")
  })
}

test "each move of a ladder is mailed to the other side, and to nobody else" {
  play(() => {
    town = new_town()
    (director, ann, parks) = (town.director, town.ann, town.parks)
    link = "https://app.example{address_of(parks)}"
    expect mail_after(() => write(ann, parks, roads_steps())).is_empty()
    expect mail_after(() => submit(ann, parks, parks_steps()))
      == ["director < Parks: the ladder has been handed in. {link}"]
    expect mail_after(() => reject(director, parks))
      == ["ann < Parks: the ladder has been returned. {link}"]
    expect mail_after(() => submit(ann, parks, roads_steps())).size == 1
    expect mail_after(() => approve(director, parks))
      == ["ann < Parks: the ladder has been accepted. {link}"]
    expect mail_after(() => write(ann, parks, parks_steps()))
      == ["director < Parks: the ladder has changed, and is out of the ranking. {link}"]

    expect mail_after(() => town.adopt()) == [
      "ann < Parks: the budget has been adopted. {link}",
      "bo < Roads: the budget has been adopted. https://app.example{address_of(town.roads)}",
    ]
  })
}

test "a director who has been disabled or demoted gets no more mail" {
  play(() => {
    (town, (_, eve_id)) = (new_town(), invited("eve", :director))
    town.director.send(
      each(Server.people.set_disabled(eve_id, true), Server.people.set_role(eve_id, :member))
    )
    since = checkpoint()
    expect mail_after(() => submit(town.ann, town.parks, parks_steps())).size == 1
    expect since.outgoing_calls("MAIL eve@example.com").is_empty()
  })
}

test "only a ladder's first five hand-ins since a decision are mailed" {
  play(() => {
    Council { town, dee, eve, ann, bo, .. } = new_council()
    for round in 1..=7 {
      since = checkpoint()
      submit(ann.client, town.parks, mowing(round))
      expected: List<Text> = match round {
        1..=4 => [handed_in]
        5 => [last_handed_in]
        else => []
      }

      expect dee.mail(since) == expected and eve.mail(since) == expected
      if round == 3 {
        kill()
        start([])
      }
    }

    events = ann.client.send(Server.ladders.earlier_events(town.parks, "")).events
    expect events.count(event => event.status == :handed_in) == 7

    since = checkpoint()
    submit(bo.client, town.roads, roads_steps())
    reject(dee.client, town.parks)
    submit(ann.client, town.parks, mowing(7))
    for director in [dee, eve] {
      expect director.mail(since).sorted() == [handed_in, "Roads: the ladder has been handed in."]
    }
  })
}

// The notes are as large as they can be, and each hand-in is sent twice at once.
test "no run of hand-ins sends a director more than five mails, whoever makes them" {
  set_time_limit(5m)
  play(() => {
    council = new_council()
    Council { town, dee, eve, ann, twin, .. } = council
    since = checkpoint()
    for round in 1..=60 {
      head = if round % 2 == 0 { ann } else { twin }
      council.name_head(dee, head)
      write(head.client, town.parks, mowing(round))
      call =
        Server.ladders.hand_in(town.parks, seen_by(head.client, town.parks), "🌳".repeat(1_000))
      prepared = [head.client.new_call(call), head.client.new_call(call)]
      expect tasks.map_index(2, i => prepared[i].send().status()).sorted() == [200, 400]
    }

    for director in [dee, eve] {
      expect director.mail(since).sorted()
        == [handed_in, handed_in, handed_in, handed_in, last_handed_in]
    }
  })
}
