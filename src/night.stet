// One night on the street: the crews, the crowd and the rounds that have been played.
import ./crew { Crew }
import ./crew_name { Name }
import ./dancer { Dancer }
import ./moves { Move }
import ./records { Crate, Listed, Record, Riddim, Selection, Special, Style }
import ./refusals { Refusal }
import ./sound { Aim, Door, Letter, Play, Round, last_door, last_round }

pub const least_gap = 3            // Stacks stand at least this many doors apart.
pub const first_double_round = 13  // From here on, a dancer is worth two points.

const roomy_gap = 8

// What a crew can do between rounds.
pub type Order =
  | stack(Door)
  | aim(Aim)
  | crate(Crate)
  | queue(List<Selection>)
  | next(Selection)
  | clear
  | buy(Listed)
  | cut(Riddim, Style, rival: Text)

pub data Report { round: Round, plays: List<Play>, moves: List<Move> }

pub type Night {
  pub readonly dancers: List<Dancer>,
  pub readonly crews: Map<Letter, Crew> = Map(),
  pub readonly reports: List<Report> = [],
}
  // No exclusive belongs to two crews.
  claim every letter, own in @crews {
    every other, rival in @crews {
      other == letter or every record in own.exclusives { not rival.exclusives.has(record) }
    }
  }

  // Each special bears the letter of the crew that has it, so no two crews have the same one.
  claim every letter, own in @crews {
    every special in own.own_specials() { special.crew == letter }
  }

  // Nobody has played before the first round.
  claim not @reports.is_empty() or every _, own in @crews { not own.has_played }

pub fn Night.new(take dancers: List<Dancer>) -> Night { Night { dancers } }

pub fn Night.has_begun(self) -> Bool { not @reports.is_empty() }

// The round that the crews are preparing for, or none at dawn.
pub fn Night.next_round(self) -> Round? { Round.of(@reports.size + 1) }

pub fn Night.is_over(self) -> Bool {
  claim result == (@reports.size >= 16)

  @next_round() is none
}

pub fn Night.crowd_of(self, crew: Letter?) -> Int { @dancers.count(person => person.crew == crew) }

// The crews with the most points, if anyone has scored.
pub fn Night.leaders(self) -> List<Letter> {
  claim every letter: Letter {
    result.has(letter)
      == (@crews.get(letter) is some(own)
        and own.points > 0
        and every _, rival in @crews { rival.points <= own.points })
  }

  @crews.keys().filter(letter => {
    points = @crews[letter].points
    points > 0 and @crews.all((_, other) => other.points <= points)
  })
}

pub fn Night.buyer_of(self, record: Listed) -> Letter? {
  Letter.all.first_where(letter => @crews.get(letter) is some(own) and own.exclusives.has(record))
}

pub fn Night.has_been_played(self, record: Record) -> Bool {
  @reports.any(report => report.plays.any(play => play.record == record))
}

fn Night.crew_named(self, name: Str) -> Letter? {
  claim match result {
    some(letter) => @crews.get(letter) is some(own) and own.name.equals_no_case_ascii(name)
    none => every _, own in @crews { not own.name.equals_no_case_ascii(name) }
  }

  Letter.all.first_where(letter => {
    @crews.get(letter) is some(own) and own.name.equals_no_case_ascii(name)
  })
}

// A special that was cut for the last round would never be pressed in time.
pub fn Night.has_time_to_press(self) -> Bool { @reports.size + 1 < last_round }

// ## Crews

// Adds a crew, with its stack in an open spot and a crate that no other crew has.
pub fn Night.join(edit self, name: Name) -> Letter fails Refusal {
  // A newcomer takes nobody's place, and starts with nothing.
  claim if succeeds {
    not (old @crews).has(result)
      and @crews.get(result) is some(own)
      and own.name == name
      and own.takings == 0
      and own.points == 0
      and every other: Letter {
        other == result or @crews.get(other) == (old @crews).get(other)
      }
  } else {
    identical(self, old self)
  }

  if @crews.any((_, other) => other.name.equals_no_case_ascii(name)) { fail Refusal.name_taken }
  letter = Letter.all.first_where(each => not @crews.has(each)) else fail Refusal.street_full
  crate = Crate.all.first_where(each => @crews.all((_, other) => other.crate != each))
    else panic("there are as many crates as letters")
  @crews[letter] = Crew.new(name, @open_spot(), crate)
  letter
}

// The door nearest the middle that has room around it, or else the one with the most room. Five
// stacks can't cover the street, so that's always at least `least_gap`.
fn Night.open_spot(self) -> Door {
  doors = List.filled_by(last_door, at => at + 1)
  doors.max_by(door => (@room_at(door), -(door - last_door / 2).abs()))
    else panic("the street has doors")
}

fn Night.room_at(self, door: Door) -> Int {
  var room = roomy_gap
  for _, other in @crews { room = min(room, other.stack.distance_to(door)) }
  room
}

// A crew that has played stays until dawn, since dancers and reports refer to it.
pub fn Night.withdraw(edit self, letter: Letter) {
  proved require @crews.get(letter) is some(own) and not own.has_played

  claim every each: Letter {
    @crews.get(each) == if each == letter { none } else { (old @crews).get(each) }
  }

  @crews.retain((each, _) => each != letter)
}

pub fn Night.obey(edit self, letter: Letter, order: Order) fails Refusal {
  require @crews.has(letter)

  // An order touches no other crew and no dancer.
  claim every other: Letter {
    other == letter or @crews.get(other) == (old @crews).get(other)
  }

  claim @dancers == old @dancers and @reports == old @reports
  claim if fails { identical(self, old self) }

  // A crew gets an exclusive just when it's unsold and they can afford it, and pays its price.
  claim if order is :buy(record) {
    succeeds
      == (not (old self).is_over()
        and 0 < record.price <= (old @crews)[letter].cash
        and every _, each in old @crews { not each.exclusives.has(record) })
  }

  claim if succeeds and order is :buy(record) {
    @crews[letter].exclusives == (old @crews)[letter].exclusives + [record]
      and @crews[letter].cash == (old @crews)[letter].cash - record.price
  } else {
    @crews[letter].exclusives == (old @crews)[letter].exclusives
      and (succeeds and order is :cut(_, _, _) or @crews[letter].cash == (old @crews)[letter].cash)
  }

  // A crew gets a special just when there's time, it has fewer than three, it can pay, and the
  // rival is ahead.
  claim if order is :cut(_, _, name) {
    before = (old @crews)[letter]
    succeeds
      == ((old @reports).size < 15
        and before.own_specials().size < 3
        and before.cash >= 20 * (before.own_specials().size + 1)
        and (old self).crew_named(name) is some(rival)
        and (old @crews)[rival].points > before.points)
  }

  // Only a round presses a special, so no order makes one playable.
  claim every special: Special {
    @crews[letter].has_ready(:special(special)) == (old @crews)[letter].has_ready(:special(special))
  }

  // A special costs just its price, and is the one that was asked for. No other order changes them.
  claim if succeeds and order is :cut(riddim, style, name) {
    before = (old @crews)[letter]
    @crews[letter].own_specials().last() is some(special)
      and @crews[letter].own_specials() == before.own_specials() + [special]
      and special.riddim == riddim
      and special.style == style
      and (old self).crew_named(name) == special.rival
      and @crews[letter].cash == before.cash - 20 * (before.own_specials().size + 1)
  } else {
    @crews[letter].own_specials() == (old @crews)[letter].own_specials()
  }

  claim @crews[letter].name == (old @crews)[letter].name
  claim @crews[letter].has_played == (old @crews)[letter].has_played

  // Spending costs no points, and no order earns any.
  claim @crews[letter].points == (old @crews)[letter].points

  if @is_over() { fail Refusal.night_is_over }
  if order is :stack(door) { @check_room_for(letter, door) }
  if order is :buy(record) { @check_for_sale(record) }
  match order {
    :stack(door) => @crews[letter].move_stack(door)
    :aim(aim) => @crews[letter].aim(aim)
    :crate(crate) => @crews[letter].choose_crate(crate)
    :queue(records) => @crews[letter].enqueue(records)
    :next(record) => @crews[letter].play_next(record)
    :clear => @crews[letter].clear_queue()
    :buy(record) => @crews[letter].buy(record)
    :cut(riddim, style, rival) => {
      special = @next_special(letter, riddim, style, rival)
      @crews[letter].cut(special)
    }
  }
}

fn Night.check_room_for(self, letter: Letter, door: Door) fails Refusal {
  for each, other in @crews {
    if each != letter and other.stack.distance_to(door) < least_gap {
      fail Refusal.too_close(other.name)
    }
  }
}

fn Night.check_for_sale(self, record: Listed) fails Refusal {
  if not record.is_exclusive() { fail Refusal.not_for_sale(record) }
  if @buyer_of(record) is some(buyer) { fail Refusal.sold(record, @crews[buyer].name) }
}

// The special that a crew may cut against the crew called `name`, if it can pay.
fn Night.next_special(self, letter: Letter, riddim: Riddim, style: Style, name: Str) -> Special
    fails Refusal {
  if not @has_time_to_press() { fail Refusal.too_late_to_cut }
  cut = @crews[letter].next_cut() else fail Refusal.no_cuts_left
  rival = @crew_named(name) else fail Refusal.no_such_crew
  if rival == letter { fail Refusal.own_crew }
  if @crews[rival].points <= @crews[letter].points { fail Refusal.not_ahead(@crews[rival].name) }
  Special { crew: letter, cut, riddim, style, rival }
}

// ## Rounds

pub fn points_per_dancer(round: Round) -> Size {
  claim result == if 16 - round < 4 { 2 } else { 1 }

  if round >= first_double_round { 2 } else { 1 }
}

// Whether `plays` has the next record of each crew that has one, once, and nothing else.
spec fn Night.plays_next_records(self, plays: [Play], round: Int) -> Bool {
  (every play in plays {
    play.round == round and @crews.get(play.crew)?.next_record() == play.record
  })
    and every letter: Letter {
      plays.count(play => play.crew == letter)
        == if @crews.get(letter)?.next_record() is none { 0 } else { 1 }
    }
}

// What each stack sounds like in this round. A silent stack has no play.
fn Night.plays(self, round: Round) -> List<Play> {
  claim every play in result {
    @crews.get(play.crew) is some(own) and play.stack == own.stack and own.has_ready(play.record)
  }

  claim @plays_next_records(result, round)

  var plays = List<Play>()
  for at, letter in Letter.all {
    invariant every each: Letter {
      plays.count(play => play.crew == each)
        == if Int(each) < at and @crews.get(each)?.next_record() is not none { 1 } else { 0 }
    }

    own = @crews.get(letter) else continue
    record = own.next_record() else continue
    plays.push(Play { round, crew: letter, stack: own.stack, record })
  }

  plays
}

// Every crew plays at once, every dancer reacts, and each crew is paid for its dancers.
pub fn Night.play_round(edit self) {
  require @reports.size < last_round

  // A dancer counts for a crew only if its speakers reached the place where they stood.
  claim @dancers.size == (old @dancers).size
  claim every at, person in @dancers {
    if person.crew is some(letter) {
      (old @crews).get(letter) is some(own) and own.stack.reaches((old @dancers)[at].door)
    }
  }

  // A crew is paid for its own dancers and no others, so nobody is counted twice.
  claim every letter, own in @crews {
    (old @crews).get(letter) is some(before)
      and own.takings == before.takings + @crowd_of(letter)
      and own.points == before.points + @crowd_of(letter) * points_per_dancer(@reports.size)
  }

  // Earlier reports stay as they were.
  claim @reports[..@reports.size - 1] == old @reports

  // Each crew plays on as it was set up, and keeps all that it has.
  claim every letter, before in old @crews {
    @crews.get(letter) is some(own) and own.has_played_on_from(before)
  }

  claim @reports.size == (old @reports).size + 1

  // The report has just what was played, which is what the dancers reacted to, and all their moves.
  claim @reports.last() is some(report)
    and @dancers == (old @dancers).map(person => person.after(report.plays))
    and report.moves == (old @dancers).filter_map(person => moves.move_of(person, report.plays))

  claim @reports.last() is some(report)
    and report.round == @reports.size
    and (old self).plays_next_records(report.plays, @reports.size)

  // An exclusive is played only by the crew that bought it.
  claim @reports.last() is some(report) and every play in report.plays {
    (old @crews).get(play.crew) is some(own)
      and play.stack == own.stack
      and (play.record is not :listed(listed) or listed.price == 0 or own.exclusives.has(listed))
  }

  // A special is played only by the crew that cut it, and only if an earlier round has pressed it.
  claim @reports.last() is some(report) and every play in report.plays {
    if play.record is :special(special) {
      special.crew == play.crew
        and (old @crews).get(play.crew) is some(own)
        and own.has_ready(play.record)
    }
  }

  round: Round = @reports.size + 1
  plays = @plays(round)
  moved = @dancers.filter_map(person => moves.move_of(person, plays))
  @dancers = @dancers.map(person => person.after(plays))
  settle_up(edit @crews, @dancers, points_per_dancer(round))
  @reports.push(Report { round, plays, moves: moved })
}

fn settle_up(edit crews: Map<Letter, Crew>, dancers: [Dancer], points: Size) {
  claim every letter, own in crews {
    (old crews).get(letter) is some(before)
      and own.takings == before.takings + dancers.count(person => person.crew == letter)
      and own.points == before.points + dancers.count(person => person.crew == letter) * points
  }

  claim every letter, before in old crews {
    crews.get(letter) is some(own) and own.has_played_on_from(before)
  }

  for letter, edit own in crews {
    own.finish_round(dancers.count(person => person.crew == letter), points)
  }
}

// The crews' crowds and the wanderers add up to the people on the street.
pub proof fn nobody_counts_twice(dancers: [Dancer]) {
  claim dancers.size
    == dancers.count(person => person.crew is none)
      + Letter.all.sum(letter => dancers.count(person => person.crew == letter))
}
