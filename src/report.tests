import ./crowd
import ./helpers { pearl_at }

test time_of {
  1  => "10:00pm"
  4  => "11:30pm"
  5  => "12:00am"
  16 => "5:30am"
}

test "a report shows the plays, an answer, and who it moved" {
  var tonight = Night.new([pearl_at(18), pearl_at(19)])
  (first, second) = (tonight.join("Lion"), tonight.join("Thunder"))
  tonight.obey(first, :queue([:last_boat, :slip_away]))
  tonight.play_round()
  tonight.obey(second, :aim(:east))
  tonight.obey(second, :next(:wave_to_me))
  tonight.play_round()
  expect full(tonight, tonight.reports[1]) == """

    === 10:30pm, round 2 of 16 ===
    Lion plays "Slip the Trap" (mongoose riddim, rocksteady, strength 7)
    Thunder plays "Wave from the Pier" (ferry riddim, lovers, strength 6)
      ...an ANSWER to Lion's "Last Boat Home"!
    Who moved, and why:
      2 Lion -> Thunder: heard Lion's "Last Boat Home", then the answer
          Pearl, Pearl

    """
  expect dawn(tonight).contains("Lion and Thunder share the crown!")
}

test "the full report names just the dancers who changed crews" (seed: Int) {
  var tonight = Night.new(crowd.gather(seed))
  for name in ["Lion", "Thunder", "Echo"] {
    letter = tonight.join("{name}")
    tonight.obey(letter, :queue(tonight.crews[letter].records()))
  }

  for round in 0..last_round {
    before = copy tonight.dancers
    tonight.play_round()
    named = full(tonight, tonight.reports[round])
      .lines()
      .filter(line => line.starts_with("      "))
      .flat_map(line => line.split(',').map(name => "{name.trim()}"))
    for at, person in tonight.dancers {
      has_moved = person.crew != before[at].crew
      expect named.count(name => name == person.name) == if has_moved { 1 } else { 0 }
    }
  }
}
