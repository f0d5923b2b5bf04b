import tasks
import server/scenarios { checkpoint, kill, start }
import ./ladders
import ./main { play }
import ./people
import ./helpers/accounts { invited }
import ./helpers/council { Council, mowing, new_council }
import ./helpers/outbox { handed_in, last_handed_in, link_to, mail_since }
import ./helpers/town {
  approve, new_town, parks_steps, reject, roads_steps, seen_by, submit, write,
}

with scenarios

test "each move of a ladder is mailed to the other side, and to nobody else" {
  play(() => {
    town = new_town()
    (director, ann, parks) = (town.director, town.ann, town.parks)
    link = link_to(parks)
    var since = checkpoint()
    write(ann, parks, roads_steps())
    expect mail_since(since).is_empty()
    submit(ann, parks, parks_steps())
    expect mail_since(since) == ["director < Parks: the ladder has been handed in. {link}"]

    since = checkpoint()
    reject(director, parks)
    expect mail_since(since) == ["ann < Parks: the ladder has been returned. {link}"]

    since = checkpoint()
    submit(ann, parks, roads_steps())
    expect mail_since(since).size == 1

    since = checkpoint()
    approve(director, parks)
    expect mail_since(since) == ["ann < Parks: the ladder has been accepted. {link}"]

    since = checkpoint()
    write(ann, parks, parks_steps())
    expect mail_since(since)
      == ["director < Parks: the ladder has changed, and is out of the ranking. {link}"]

    since = checkpoint()
    town.adopt()
    expect mail_since(since) == [
      "ann < Parks: the budget has been adopted. {link}",
      "bo < Roads: the budget has been adopted. {link_to(town.roads)}",
    ]
  })
}

test "a director who has been disabled or demoted gets no more mail" {
  play(() => {
    (town, (_, eve_id)) = (new_town(), invited("eve", :director))
    town.director.send(
      each(Server.people.set_disabled(eve_id, true), Server.people.set_role(eve_id, :member))
    )
    since = checkpoint()
    submit(town.ann, town.parks, parks_steps())
    expect mail_since(since) == ["director < {handed_in} {link_to(town.parks)}"]
  })
}

test "only a ladder's first five hand-ins since a decision are mailed" {
  play(() => {
    Council { town, dee, ann, bo, .. } = new_council()
    link = link_to(town.parks)
    for round in 1..=7 {
      since = checkpoint()
      submit(ann.client, town.parks, mowing(round))
      expected: List<Text> = match round {
        1..=4 => ["director < {handed_in} {link}", "eve < {handed_in} {link}"]
        5 => ["director < {last_handed_in} {link}", "eve < {last_handed_in} {link}"]
        else => []
      }

      expect mail_since(since) == expected
      if round == 3 {
        kill()
        start([])
      }
    }

    events = ann.client.send(Server.ladders.earlier_events(town.parks, "")).events
    expect events.count(event => event.status == :handed_in) == 7

    since = checkpoint()
    submit(bo.client, town.roads, roads_steps())
    reject(dee.client, town.parks)
    submit(ann.client, town.parks, mowing(7))
    for name in ["director", "eve"] {
      expect mail_since(since, to: name) == [
        "{name} < {handed_in} {link}",
        "{name} < Roads: the ladder has been handed in. {link_to(town.roads)}",
      ]
    }
  })
}

// The notes are as large as they can be, and each hand-in is sent twice at once.
test "no run of hand-ins sends a director more than five mails, whoever makes them" {
  set_time_limit(5m)
  play(() => {
    council = new_council()
    Council { town, dee, ann, twin, .. } = council
    since = checkpoint()
    for round in 1..=60 {
      head = if round % 2 == 0 { ann } else { twin }
      council.name_head(dee, head)
      write(head.client, town.parks, mowing(round))
      call =
        Server.ladders.hand_in(town.parks, seen_by(head.client, town.parks), "🌳".repeat(1_000))
      prepared = [head.client.new_call(call), head.client.new_call(call)]
      expect tasks.map_index(2, i => prepared[i].send().status()).sorted() == [200, 400]
    }

    texts = [handed_in, handed_in, handed_in, handed_in, last_handed_in]
    for name in ["director", "eve"] {
      expect mail_since(since, to: name)
        == texts.map(text => "{name} < {text} {link_to(town.parks)}").sorted()
    }
  })
}
