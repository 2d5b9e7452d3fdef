fn crew_with(queue: [Selection]) -> Crew {
  var crew = Crew.new("Lion", 10, :heavy)
  crew.enqueue(queue)
  crew
}

test "records play in the order queued, and then the stack is silent" {
  var crew = crew_with([:listed(:rent_day), :listed(:moth_echo), :listed(:rent_day)])
  var heard = List<Record?>()
  for _ in 0..4 {
    heard.push(crew.next_record())
    crew.finish_round(0, 1)
  }

  expect heard == [:listed(:rent_day), :listed(:moth_echo), :listed(:rent_day), none]
}

test "a record played next jumps the queue, and isn't queued twice" {
  var crew = crew_with([:listed(:rent_day), :listed(:moth_echo)])
  crew.play_next(:listed(:moth_echo))
  crew.play_next(:listed(:old_root))
  expect crew.queue == [:listed(:old_root), :listed(:moth_echo), :listed(:rent_day)]
}

test "one record from another crate spoils the whole request" {
  var crew = crew_with([])
  expect crew.enqueue([:listed(:rent_day), :listed(:last_boat)]) fails :not_yours(:last_boat)
  expect crew.play_next(:listed(:last_boat)) fails :not_yours(:last_boat)
  expect crew.queue.is_empty()
}

test "the queue holds a whole night and no more, and can still be reordered" {
  var crew = crew_with(List.filled(15, Selection.listed(:rent_day)) + [Selection.listed(:old_root)])
  expect crew.enqueue([:listed(:moth_echo)]) fails :queue_full
  expect crew.play_next(:listed(:moth_echo)) fails :queue_full
  crew.play_next(:listed(:old_root))
  expect crew.next_record() == :listed(:old_root) and crew.queue.size == 16
}

test "a crate can be changed until its first record plays" {
  var crew = crew_with([:listed(:rent_day), :listed(:moth_echo)])
  crew.choose_crate(:rough)
  expect crew.queue == [:listed(:moth_echo)]
  crew.finish_round(0, 1)
  expect crew.choose_crate(:heavy) fails :crate_is_open
}

test "once a crew has played, moving its stack costs it one round and no records" {
  var crew = crew_with([:listed(:rent_day), :listed(:moth_echo)])
  crew.move_stack(20)
  expect crew.next_record() == :listed(:rent_day)
  crew.finish_round(0, 1)

  crew.move_stack(20)
  expect crew.next_record() == :listed(:moth_echo)
  crew.move_stack(30)
  expect crew.next_record() is none
  crew.finish_round(0, 1)
  expect crew.next_record() == :listed(:moth_echo)
}
