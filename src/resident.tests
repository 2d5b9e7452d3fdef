import ./crowd

test "residents play every round of a night, answer each other and buy exclusives" (seed: Int) {
  var tonight = Night.new(crowd.gather(seed)), rng = random.new(seed)
  letters = names.map(name => tonight.join(name))
  while not tonight.is_over() {
    for letter in letters { prepare(edit tonight, letter, edit rng) }
    tonight.play_round()
  }

  expect tonight.reports.all(report => report.plays.size == names.size)
  expect tonight.reports.any(report => report.moves.any(move => move.reason is :answered(_)))
  expect tonight.crews.any((_, own) => not own.exclusives.is_empty())
}

// Over some nights of five residents: the rounds in which one could have cut, and in which it did,
// and for each round that it held an unplayed special, what it could have swayed and what it did.
data Tally { chances: Int = 0, cuts: Int = 0, holdings: List<Holding> = [] }
data Holding { called_out: Int, is_played: Bool }

fn Tally.watch_night(edit self, seed: Int) {
  var tonight = Night.new(crowd.gather(seed)), rng = random.new(seed)
  letters = names.map(name => tonight.join(name))
  for round in 1..=16 {
    for letter in letters {
      before = copy tonight.crews[letter]
      prepare(edit tonight, letter, edit rng)
      own = tonight.crews[letter]
      top = tonight.crews.map((_, each) => each.points).max() else 0
      had = before.own_specials().size
      may_cut =
        7 <= round <= 15 and before.points < top and had < 3 and before.cash >= 20 * (had + 1)
      if may_cut { @chances += 1 }
      for special in own.own_specials()[had..] {
        @cuts += 1
        expect may_cut and tonight.crews[special.rival].points == top
        expect tonight.dancers.count(person => person.tastes.loves == special.style)
          >= tonight.dancers.count(person => person.tastes.dislikes == special.style)
      }

      for special in before.own_specials() {
        if tonight.has_been_played(:special(special)) { continue }
        called_out = tonight.dancers.count(
          person => person.crew == special.rival and own.stack.reaches(person.door)
        )
        @holdings.push(Holding { called_out, is_played: own.next_record() == :special(special) })
      }
    }

    tonight.play_round()
  }
}

test "a resident cuts only from round 7 and from behind, against a leader, in a style that's liked" (
  seed: Int,
) {
  var tally = Tally {}
  tally.watch_night(seed)
  expect tally.cuts <= tally.chances
}

fn percent_played(holdings: [Holding]) -> Int {
  100 * holdings.count(each => each.is_played) / holdings.size
}

test "residents take about half of their chances to cut, and favour a call-out that would be heard" {
  var tally = Tally {}
  for seed in 1..=30 { tally.watch_night(seed) }
  expect 42 <= 100 * tally.cuts / tally.chances <= 58
  in_earshot = percent_played(tally.holdings.filter(each => each.called_out >= 5))
  out_of_earshot = percent_played(tally.holdings.filter(each => each.called_out == 0))
  expect in_earshot > 2 * out_of_earshot
}
