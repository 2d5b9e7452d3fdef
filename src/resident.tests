import ./crowd

test "residents play every round of a night, answer each other and buy exclusives" (seed: Int) {
  var tonight = Night.new(crowd.gather(seed)), rng = random.new(seed)
  letters = names.map(name => tonight.join(name))
  while not tonight.is_over() {
    for letter in letters { prepare(edit tonight, letter, edit rng) }
    tonight.play_round()
  }

  expect tonight.reports.all(report => report.plays.size == names.size)
  expect tonight.reports.any(report => report.moves.any(move => move.reason is :answered(_)))
  expect tonight.crews.any((_, own) => not own.exclusives.is_empty())
}
