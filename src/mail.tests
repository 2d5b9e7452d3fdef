type Who = ann | bo
type Step = announce | tell(Who) | read(Who)
type Steps = List<Step> where it.size <= 100

test "each visitor gets the announcements and their own messages, once and in order" (
  steps: Steps,
) {
  var mail = Mail.new(), expected: List<Text> = ["", ""]
  mail.announce("before they came\n")
  ids = [mail.add_visitor(), mail.add_visitor()]
  for number, step in steps {
    match step {
      :announce => {
        mail.announce("{number}\n")
        for edit text in expected { text.add("{number}\n") }
      }
      :tell(who) => {
        mail.tell(ids[Int(who)], "{number}\n")
        expected[Int(who)].add("{number}\n")
      }
      :read(who) => {
        expect mail.has_output(ids[Int(who)]) == (expected[Int(who)] != "")
        expect mail.take_output(ids[Int(who)]) == Outbox { text: expected[Int(who)] }
        expected[Int(who)] = ""
      }
    }
  }
}

test "a visitor who falls too far behind is told so and dropped, and the others aren't" {
  (count, size, is_dropped) =
    each((256, 1, false), (257, 1, true), (64, 1024, false), (65, 1024, true))
  var mail = Mail.new()
  (slow, quick) = (mail.add_visitor(), mail.add_visitor())
  for _ in 0..count {
    mail.announce("x".repeat(size))
    expect mail.take_output(quick) == Outbox { text: "x".repeat(size) }
  }

  outbox = mail.take_output(slow)
  expect outbox.is_last == is_dropped
  expect outbox.text.ends_with("You fell too far behind.\n") == is_dropped
}
