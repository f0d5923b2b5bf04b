// Reads the mail that the server has sent.
import server/scenarios { Checkpoint, becomes_true, last_as_reply }

pub const handed_in = "Parks: the ladder has been handed in."

pub const last_handed_in =
  "{handed_in} No more mail will come about this ladder until a director has decided on it."

// Returns the code in the newest mail to them, which starts with that or with a link that ends in
// it.
pub fn mailed_code(name: Str, since: Checkpoint) -> Text {
  to_them: Text = "MAIL {name.lower_ascii()}@example.com"
  expect becomes_true(20s, () => not since.outgoing_calls(to_them).is_empty())
  line = copy last_as_reply(since.outgoing_calls(to_them)).body.lines()[0]
  Text(line.cut('#').1 else line)
}
