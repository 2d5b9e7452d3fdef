test "a crowd has sixty dancers with different names, and depends only on its seed" (seed: Int) {
  dancers = gather(seed)
  expect Set.of(dancers.map(person => person.name.lower_ascii())).size == 60
  expect dancers.size == 60 and dancers == gather(seed)
}

expect gather(1) != gather(2)
