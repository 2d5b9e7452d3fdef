// One crew: its stack, its records and what it has earned.
import ./records { Crate, Listed, Record }
import ./sound { Aim, Door, Stack }

pub const max_name_size = 12
pub const max_queue_size = sound.last_round

// What a report has in place of a crew's name, for a dancer who's wandering.
pub const no_crew_name = "street"

// Everyone sees a name, so it can't hold anything that would disturb a terminal or a table, or
// make a move to that crew read as wandering off.
pub type Name = Text
  where 2 <= it.size <= max_name_size
    and it.bytes.all(byte => byte.is_letter() or byte.is_digit())
    and not it.equals_no_case_ascii(no_crew_name)

// Why a player can't have what they asked for.
pub type Refusal =
  | no_crew
  | already_joined
  | street_full
  | name_taken
  | too_close(neighbour: Name)
  | crate_is_open
  | not_yours(Record)
  | queue_full
  | not_for_sale(Listed)
  | sold(Listed, owner: Name)
  | too_dear(Listed)
  | no_such_dancer
  | not_played_yet
  | night_is_over
  | night_is_not_over
  | awaiting(names: List<Name>, time_left: Duration)

pub type Crew {
  pub readonly name: Name,
  pub readonly stack: Stack,
  pub readonly crate: Crate,
  pub readonly exclusives: List<Listed> = [],
  queue: List<Record> = [],  // Private, so that main.stet's claims can say who reads it.
  pub readonly has_played: Bool = false,  // Until it has, it can change its stack and crate freely.
  pub readonly is_carrying: Bool = false,  // Whether it loses this round to moving its stack.
  pub readonly takings: Size = 0,  // All the dollars that it has taken tonight.
  pub readonly cash: Size = 0,
  pub readonly points: Size = 0,
}
  claim every record in @queue {
    record is :listed(listed) and (@crate.holds(listed) or @exclusives.has(listed))
  }

  // Every dollar that it has taken is either in hand, or was the price of one of its exclusives.
  claim @takings == @cash + @exclusives.sum(record => record.price)

pub fn Crew.new(name: Name, door: Door, crate: Crate) -> Crew {
  Crew { name, stack: Stack { door, aim: :wide }, crate }
}

pub fn Crew.owns(self, record: Record) -> Bool {
  record is :listed(listed) and (@crate.holds(listed) or @exclusives.has(listed))
}

pub fn Crew.records(self) -> List<Record> {
  Listed.all.map(listed => Record.listed(listed)).filter(record => @owns(record))
}

pub fn Crew.queued(self) -> [Record] { @queue }

pub fn Crew.aim(edit self, aim: Aim) { @stack.aim = aim }

pub fn Crew.move_stack(edit self, door: Door) {
  if @has_played and door != @stack.door { @is_carrying = true }
  @stack.door = door
}

pub fn Crew.choose_crate(edit self, crate: Crate) fails Refusal {
  if @has_played { fail Refusal.crate_is_open }
  @queue.retain(record => {
    record is not :listed(listed) or crate.holds(listed) or @exclusives.has(listed)
  })

  @crate = crate
}

pub fn Crew.buy(edit self, record: Listed) fails Refusal {
  if record.price > @cash { fail Refusal.too_dear(record) }
  @cash -= record.price
  @exclusives.push(record)
}

// Adds all of `records` to the end of the queue, or none of them.
pub fn Crew.enqueue(edit self, records: [Record]) fails Refusal {
  @check_can_queue(records)
  @queue.extend(records)
}

// Puts `record` at the front of the queue, moving it up if it's already there.
pub fn Crew.play_next(edit self, record: Record) fails Refusal {
  if @queue.find(record) is some(at) { @queue.remove(at) } else { @check_can_queue([record]) }
  @queue.insert(0, record)
}

fn Crew.check_can_queue(self, records: [Record]) fails Refusal {
  if records.first_where(record => not @owns(record)) is some(record) {
    fail Refusal.not_yours(record)
  }

  if @queue.size + records.size > max_queue_size { fail Refusal.queue_full }
}

pub fn Crew.clear_queue(edit self) { @queue.clear() }

// The record that the crew will play in this round, or none if it will be silent.
pub fn Crew.next_record(self) -> Record? {
  claim if result is some(record) { @owns(record) and record == @queue[0] }
  claim (result is none) == (@is_carrying or @queue.is_empty())

  if @is_carrying { none } else { @queue.first() }
}

// Whether this is the crew `before`, changed only by playing one round as it was set up.
pub spec fn Crew.has_played_on_from(self, before: Crew) -> Bool {
  is_silent = before.is_carrying or before.queue.is_empty()
  @name == before.name
    and @stack == before.stack
    and @crate == before.crate
    and @exclusives == before.exclusives
    and @queue == (if is_silent { before.queue[..] } else { before.queue[1..] })
    and @has_played == (before.has_played or not is_silent)
    and not @is_carrying
    and @cash >= before.cash
    and @points >= before.points
}

// Takes the record that was just played off the queue, and a dollar from each dancer.
pub fn Crew.finish_round(edit self, crowd: Size, points_per_dancer: Size) {
  claim @takings == old @takings + crowd and @points == old @points + crowd * points_per_dancer
  claim @has_played_on_from(old self)

  if @next_record() is not none {
    @queue.remove(0)
    @has_played = true
  }

  @is_carrying = false
  @takings += crowd
  @cash += crowd
  @points += crowd * points_per_dancer
}
