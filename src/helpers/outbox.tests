// Reads the mail that the server has sent.
import server/scenarios { Checkpoint, becomes_true, last_as_reply, wait }
import ../state { LadderId }
import ./town { address_of }

// Returns the code in the newest mail to them, which starts with a link that ends in that.
pub fn mailed_code(name: Str, since: Checkpoint) -> Text {
  to_them: Text = "MAIL {name.lower_ascii()}@example.com"
  expect becomes_true(20s, () => not since.outgoing_calls(to_them).is_empty())
  line = copy last_as_reply(since.outgoing_calls(to_them)).body.lines()[0]
  Text(line.cut('#').1 else panic("that mail has no link"))
}

// Returns each mail once they've all had time to come, as "ann < Its text on one line", sorted.
// `to` narrows that to one person's.
pub fn mail_since(since: Checkpoint, to: Str? = none) -> List<Text> {
  wait(20s)
  var found = List<Text>()
  for call in since.outgoing_calls("MAIL") {
    name = (call.text.strip_prefix("MAIL ") else never).cut('@').0
    if to is none or to == name { found.push("{name} < {call.body.words().list().join(" ")}") }
  }

  found.sorted()
}

// ## What mail says

pub const handed_in = "Parks: the ladder has been handed in."

pub const last_handed_in =
  "{handed_in} No more mail will come about this ladder until a director has decided on it."

pub const no_longer_head = "You can no longer see or change its ladders as its head."

pub fn link_to(id: LadderId) -> Text { "https://app.example{address_of(id)}" }
