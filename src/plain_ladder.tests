// Compares the server with a plain model of one ladder, which shares no code with it. The ladder
// passes among four accounts, of which two are directors and two share a name. After each move, the
// model says what mail everyone gets, what the ladder's page tells them, and who may decide on it.
import calls { CallError }
import random
import test_tabs
import server/scenarios { checkpoint, kill, start }
import ../share/funding { Amount }
import ./ladders
import ./main { play }
import ./state { Status }
import ./helpers/council { Account, Council, Said, mowing, new_council }
import ./helpers/outbox { handed_in, last_handed_in, link_to, mail_since, no_longer_head }
import ./helpers/town { approve, look_at, reject, seen_by, write }

with scenarios, test_tabs

table Who | called: Str | is_director: Bool {
  dee     | "Dee"       | true
  eve     | "Eve"       | true
  ann     | "Ann"       | false
  twin    | "Ann"       | false
}

// The first `Who` is a director. It's the head of the moment who writes or hands in.
type Move =
  | name_head(Who, Who)
  | remove_head(Who)
  | retire_or_restore(Who)
  | write(Amount)
  | hand_in
  | accept(Who)
  | send_back(Who)
  | restart

// ## The model

data Model {
  head: Who? = :ann,
  price: Amount = 1,
  writers: List<Who> = [:ann],  // one for each change of the steps
  events: List<(Who, Status)> = [],
  hand_ins: Int = 0,  // since the last decision
}

type Mail = (Who, Text)

fn Model.status(self) -> Status { @events.last()?.1 else :draft }

fn Model.allows(self, move: Move) -> Bool {
  match move {
    :name_head(director, head) => head != director or @head == head
    :write(_) => @head is not none
    :hand_in => @head is not none and @status() is :draft | :returned
    :accept(director) => @status() is :handed_in
      and @head != director
      and not @writers.has(director)
      and not @events.has((director, :handed_in))
    :send_back(_) => @status() is :handed_in | :accepted
    :remove_head(_) | :retire_or_restore(_) | :restart => true
  }
}

// Makes a move that's allowed, and returns the mail that it causes.
fn Model.make(edit self, move: Move) -> List<Mail> {
  match move {
    :name_head(director, head) => @hand_over(director, head, "replaced")
    :remove_head(director) => @hand_over(director, none, "removed")
    :write(price) => {
      if price == @price { return [] }
      (head, was) = (@head else never, @status())
      @price = price
      @writers.push(head)
      if was != :draft { @events.push((head, :draft)) }
      if was != :accepted { return [] }
      to_directors(head, "Parks: the ladder has changed, and is out of the ranking.")
    }
    :hand_in => {
      head = @head else never
      @events.push((head, :handed_in))
      @hand_ins += 1
      match @hand_ins {
        1..=4 => to_directors(head, handed_in)
        5 => to_directors(head, last_handed_in)
        else => []
      }
    }
    :accept(director) => {
      @events.push((director, :accepted))
      @hand_ins = 0
      @to_head(director, "Parks: the ladder has been accepted.")
    }
    :send_back(director) => {
      @events.push((director, :returned))
      @hand_ins = 0
      @to_head(director, "Parks: the ladder has been returned.")
    }
    :retire_or_restore(_) | :restart => []
  }
}

fn Model.hand_over(edit self, director: Who, head: Who?, verb: Str) -> List<Mail> {
  if head == @head { return [] }
  mail = @to_head(director, "{director.called} has {verb} you as head of Parks.")
  @head = head
  mail
}

fn Model.to_head(self, sender: Who, text: Str) -> List<Mail> {
  Who.all.filter(who => who == @head and who != sender).map(who => (who, Text(text)))
}

fn to_directors(sender: Who, text: Str) -> List<Mail> {
  Who.all.filter(who => who.is_director and who != sender).map(who => (who, Text(text)))
}

fn Model.said_to(self, reader: Who) -> Said {
  events = @events.map(((who, status)) => {
    mark = if who == @head { "" } else { " not the current head" }
    match status {
      :draft => "{who.called} changed it{mark}"
      :handed_in => "{who.called} handed it in{mark}"
      :returned => "{who.called} returned it"
      :accepted => "{who.called} accepted it"
    }
  })

  sees_steps = reader == @head or @status() != :draft
  Said { events, warns: sees_steps and @writers.last() != @head }
}

// ## The server

fn account_of(council: Council, who: Who) -> Account {
  match who {
    :dee => copy council.dee
    :eve => copy council.eve
    :ann => copy council.ann
    :twin => copy council.twin
  }
}

fn send(council: Council, head: Account, move: Move) fails CallError {
  parks = council.town.parks
  match move {
    :name_head(director, next) =>
      council.name_head(account_of(council, director), account_of(council, next))
    :remove_head(director) => council.name_head(account_of(council, director), none)
    :retire_or_restore(director) => {
      town = council.town.run_by(account_of(council, director).client)
      town.change_parks(it => { it.is_retired = not it.is_retired })
    }
    :write(price) => write(head.client, parks, mowing(price))
    :hand_in => head.client.send(Server.ladders.hand_in(parks, seen_by(head.client, parks), none))
    :accept(director) => approve(account_of(council, director).client, parks)
    :send_back(director) => reject(account_of(council, director).client, parks)
    :restart => {
      kill()
      start([])
    }
  }
}

// ## Comparing them

fn play_move(council: Council, edit model: Model, move: Move) {
  // If there's no head, Ann tries.
  (head, since) = (account_of(council, model.head else :ann), checkpoint())
  var is_done = true
  send(council, head, move) catch e {
    expect e.kind is :forbidden | :invalid | :not_found
    is_done = false
  }

  expect is_done == model.allows(move)
  mail = if is_done { model.make(move) } else { [] }
  is_handover = move is :name_head(_, _) | :remove_head(_)
  ending: Text = if is_handover { no_longer_head } else { link_to(council.town.parks) }
  expect mail_since(since)
    == mail.map(((to, text)) => "{account_of(council, to).mailbox} < {text} {ending}").sorted()

  for who in [Who.dee, Who.eve] {
    shown = look_at(account_of(council, who).client, council.town.parks)
    expect shown.may_accept == model.allows(:accept(who))
    expect shown.may_send_back == model.allows(:send_back(who))
  }
}

// There are few prices, so that a ladder is often saved unchanged.
fn draw(edit rng: random.Rng) -> Move {
  director = Who.all[rng.below(2)]
  match rng.below(20) {
    0..=3 => :name_head(director, Who.all[rng.below(4)])
    4 => :remove_head(director)
    5 => :retire_or_restore(director)
    6..=9 => :write(Amount(1 + rng.below(3)))
    10..=14 => :hand_in
    15..=17 => :accept(director)
    18 => :send_back(director)
    else => :restart
  }
}

test "whoever heads a department, the mail and the page agree with the model" (seed: u32) {
  set_time_limit(5m)
  play(() => {
    council = new_council()
    var model = Model {}, rng = random.new(seed)
    write(council.ann.client, council.town.parks, mowing(1))
    for _ in 0..4 {
      for _ in 0..8 { play_move(council, edit model, draw(edit rng)) }

      // Single moves would seldom get as far as a sixth hand-in.
      for _ in 0..rng.below(5) {
        play_move(council, edit model, :write(model.price % 3 + 1))
        play_move(council, edit model, :hand_in)
      }

      for reader in Who.all {
        if not reader.is_director and reader != model.head { continue }
        expect council.said_to(account_of(council, reader)) == model.said_to(reader)
      }
    }
  })
}
