test "a stack's sound ends where its aim says, and at the ends of the street" {
  (stack, first, last) = each(
    (Stack { door: 18, aim: :wide }, 11, 25),
    (Stack { door: 18, aim: :west }, 6, 20),
    (Stack { door: 18, aim: :east }, 16, 30),
    (Stack { door: 1, aim: :west }, 1, 3),
    (Stack { door: 36, aim: :wide }, 29, 36),
  )
  for door in 1..=last_door { expect stack.reaches(door) == (first <= door <= last) }
}

test "an answer is a rival's stronger version of the riddim, in the very next round" {
  stack = Stack { door: 1, aim: :wide }
  original = Play { round: 2, crew: :a, stack, record: :listed(:save_me_a_seat) }
  answer = Play { round: 3, crew: :b, stack, record: :listed(:bitter_season) }
  expect answer.answers(original)
  expect not Play { ..answer, round: 2 }.answers(original)
  expect not Play { ..answer, round: 4 }.answers(original)
  expect not Play { ..answer, crew: :a }.answers(original)
  expect not Play { ..answer, record: :listed(:save_me_a_seat) }.answers(original)
  expect not Play { ..answer, record: :listed(:tamarind_jump) }.answers(original)
  expect not Play { ..answer, record: :listed(:rust_chamber) }.answers(original)
}
