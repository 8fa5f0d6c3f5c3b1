// Reading the mail that has been sent to someone since a checkpoint.
import server/scenarios { Checkpoint, becomes_true, last_as_reply }

// Gives the first line of each mail to them.
pub fn mail_to(name: Str, since: Checkpoint) -> List<Text> {
  since.outgoing_calls("MAIL {name}@example.com").map(call => Text(call.body.lines()[0]))
}

// Gives each mail's subject and lines, apart from blank ones and the link.
pub fn whole_mail_to(name: Str, since: Checkpoint) -> List<List<Text>> {
  since.outgoing_calls("MAIL {name}@example.com").map(call => {
    lines = call.body.lines().filter(it => not it.is_blank() and not it.starts_with("https://"))
    [call.header("subject")] + lines.map(line => Text(line))
  })
}

// Like `mail_to`, but as a mailbox shows them. If the relay goes down before it confirms a mail,
// that one is sent again, and this gives it once.
pub fn inbox_of(name: Str, since: Checkpoint) -> List<Text> {
  calls = since.outgoing_calls("MAIL {name}@example.com")
  expect calls.all(call => not call.header("Message-ID").is_empty())
  Map.of(calls, call => (call.header("Message-ID"), Text(call.body.lines()[0]))).values()
}

// Returns the code in the newest mail to them, which starts with that or with a link that ends in
// it.
pub fn mailed_code(name: Str, since: Checkpoint) -> Text {
  to_them: Text = "MAIL {name.lower_ascii()}@example.com"
  expect becomes_true(20s, () => not since.outgoing_calls(to_them).is_empty())
  line = copy last_as_reply(since.outgoing_calls(to_them)).body.lines()[0]
  Text(line.cut('#').1 else line)
}
