// Compares the server with a plain model of accounts and invitations, which shares no code with it.
// After each move, the model says what People lists, and which of the links ever mailed still work.
import calls { CallError }
import random
import server/scenarios { anonymous, checkpoint, kill, start, wait }
import ./main { play }
import ./people
import ./reset
import ./roles { Role }
import ./helpers/accounts { id_of, invite, invited, link_works, signed_in }
import ./helpers/outbox { mailed_code }

with scenarios

type Who = director | eve | fay | gus

// What a director does to someone else.
type Act = invite(Role) | invite_again | set_role(Role) | set_disabled(Bool) | withdraw

type Move = act(by: Who, on: Who, Act) | open_links(Who) | ask_for_link(Who) | restart

// ## The model

// `sender` sent the latest link, and is none once they've joined.
data Account { role: Role, is_disabled: Bool = false, sender: Who? = none, has_link: Bool = false }

data Model {
  accounts: List<Account?> = [Account { role: :director }, Account { role: :director }, none, none],
}

fn Model.of(self, who: Who) -> Account? { @accounts[Int(who)] }

fn Model.allows(self, move: Move) -> Bool {
  match move {
    :act(by, on, act) => {
      if by == on or @of(by) != (Account { role: :director }) { return false }
      account = @of(on) else return act is :invite(_)
      match act {
        :invite(_) | :invite_again => account.sender is not none and not account.is_disabled
        :withdraw => account.sender is not none
        :set_role(_) | :set_disabled(_) => true
      }
    }
    :open_links(who) | :ask_for_link(who) => @of(who)?.sender is not none
    :restart => true
  }
}

fn Model.make(edit self, by: Who, on: Who, act: Act) {
  var account = @of(on) else Account { role: :member }
  match act {
    :invite(role) => account = Account { role, sender: by, has_link: true }
    :invite_again => account = Account { ..account, sender: by, has_link: true }
    :set_role(role) => account.role = role
    :set_disabled(true) => account = Account { ..account, is_disabled: true, has_link: false }
    :set_disabled(false) => account.is_disabled = false
    :withdraw => {}
  }

  @accounts[Int(on)] = if act is :withdraw { none } else { account }
  if act is not (:set_disabled(true) | :set_role(:member)) { return }
  for edit slot in @accounts {
    if edit slot is some(other) and other.sender == on {
      (other.is_disabled, other.has_link) = (true, false)
    }
  }
}

// ## The server

fn send(by: Who, on: Who, act: Act) fails CallError {
  director = signed_in(by.name)
  if act is :invite(role) {
    return director.send(Server.people.invite(on.name, "{on.name}@example.com", role))
  }

  id = id_of(director, on.name)
  match act {
    :invite(_) | :invite_again => director.send(Server.people.invite_again(id))
    :set_role(role) => director.send(Server.people.set_role(id, role))
    :set_disabled(is_disabled) => director.send(Server.people.set_disabled(id, is_disabled))
    :withdraw => director.send(Server.people.withdraw(id))
  }
}

fn check_list(model: Model) {
  reader = Who.all.first_where(who => model.of(who) == (Account { role: :director })) else never
  everyone = signed_in(reader.name).send(Server.people.list())
  for who in Who.all {
    listed = everyone.first_where(it => it.email == "{who.name}@example.com")
    expect listed.map(it => (it.role, it.is_disabled, it.is_invited))
      == model.of(who).map(it => (it.role, it.is_disabled, it.sender is not none))
  }
}

// ## Comparing them

// `links` has all that each person has been mailed, with the newest last.
fn play_move(edit model: Model, edit links: List<List<Text>>, move: Move) {
  since = checkpoint()
  match move {
    :act(by, on, act) => {
      send(by, on, act)
      model.make(by, on, act)
      if act is :invite(_) | :invite_again { links[Int(on)].push(mailed_code(on.name, since)) }
    }
    :ask_for_link(who) => {
      wait(11m, jumps: 1)  // Nobody is sent two links within ten minutes.
      anonymous().send(Server.reset.send_link("{who.name}@example.com"))
      wait(20s, jumps: 4)
      is_mailed = not since.outgoing_calls("MAIL").is_empty()
      expect is_mailed == model.of(who)?.has_link
      if is_mailed { links[Int(who)].push(mailed_code(who.name, since)) }
    }
    :open_links(who) => {
      (account, own) = (model.of(who) else never, links[Int(who)])
      for i, code in own {
        expect link_works(code) == (account.has_link and i + 1 == own.size)
      }

      if account.has_link { model.accounts[Int(who)] = Account { role: account.role } }
    }
    :restart => {
      kill()
      start([])
    }
  }

  check_list(model)
}

fn possible_moves(model: Model) -> List<Move> {
  acts: List<Act> = [
    :invite(:director), :invite(:member), :invite_again, :set_role(:director), :set_role(:member),
    :set_disabled(true), :set_disabled(false), :withdraw,
  ]

  var moves: List<Move> = [:restart]
  for on in Who.all {
    moves += [:open_links(on), :ask_for_link(on)]
    for by in Who.all { moves += acts.map(act => Move.act(by, on, act)) }
  }

  moves.filter(move => model.allows(move))
}

test "whatever directors do to accounts, just the links that the model says open one" (seed: u32) {
  set_time_limit(5m)
  play(() => {
    _ = invited("eve", :director)
    var model = Model {}, links = List.filled(Who.all.size, List<Text>()), rng = random.new(seed)
    for _ in 0..30 {
      moves = possible_moves(model)
      play_move(edit model, edit links, moves[rng.below(moves.size)])
    }

    for who in Who.all {
      if model.allows(:open_links(who)) { play_move(edit model, edit links, :open_links(who)) }
    }
  })
}
