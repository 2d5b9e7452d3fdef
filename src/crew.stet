// One crew: its stack, its records and what it has earned.
import ./crew_name { Name }
import ./records { Crate, Cut, Listed, Record, Selection, Special }
import ./refusals { Refusal }
import ./sound { Aim, Door, Stack }

pub const max_queue_size = sound.last_round

pub type Crew {
  pub readonly name: Name,
  pub readonly stack: Stack,
  pub readonly crate: Crate,
  pub readonly exclusives: List<Listed> = [],
  queue: List<Selection> = [],  // Private, so that main.stet's claims can say who reads it.
  specials: List<Special> = [],  // Private for the same reason.
  pub readonly pressed: Size = 0,  // How many of its specials were cut before the latest round.
  pub readonly has_played: Bool = false,  // Until it has, it can change its stack and crate freely.
  pub readonly is_carrying: Bool = false,  // Whether it loses this round to moving its stack.
  pub readonly takings: Size = 0,  // All the dollars that it has taken tonight.
  pub readonly cash: Size = 0,
  pub readonly points: Size = 0,
}
  claim every selection in @queue {
    match selection {
      :listed(listed) => @crate.holds(listed) or @exclusives.has(listed)
      :special(cut) => Int(cut) < @pressed
    }
  }

  claim @pressed <= @specials.size and every at, special in @specials { Int(special.cut) == at }

  // Every dollar that it has taken is in hand, or was the price of an exclusive or a special.
  claim @takings
    == @cash + @exclusives.sum(record => record.price) + @specials.sum(special => special.cut.price)

pub fn Crew.new(name: Name, door: Door, crate: Crate) -> Crew {
  Crew { name, stack: Stack { door, aim: :wide }, crate }
}

pub fn Crew.owns(self, record: Listed) -> Bool { @crate.holds(record) or @exclusives.has(record) }

// This includes its specials, even those that are secret or still being pressed.
pub fn Crew.records(self) -> List<Record> {
  Listed.all.filter(listed => @owns(listed)).map(listed => Record.listed(listed))
    + @specials.map(special => Record.special(special))
}

pub fn Crew.own_specials(self) -> [Special] { @specials }

pub fn Crew.can_play(self, selection: Selection) -> Bool {
  match selection {
    :listed(listed) => @owns(listed)
    :special(cut) => Int(cut) < @pressed
  }
}

pub fn Crew.queued(self) -> [Selection] { @queue }

pub fn Crew.aim(edit self, aim: Aim) { @stack.aim = aim }

pub fn Crew.move_stack(edit self, door: Door) {
  if @has_played and door != @stack.door { @is_carrying = true }
  @stack.door = door
}

pub fn Crew.choose_crate(edit self, crate: Crate) fails Refusal {
  if @has_played { fail Refusal.crate_is_open }
  @queue.retain(record => {
    record is not :listed(listed) or crate.holds(listed) or @exclusives.has(listed)
  })

  @crate = crate
}

pub fn Crew.buy(edit self, record: Listed) fails Refusal {
  if record.price > @cash { fail Refusal.too_dear(record) }
  @cash -= record.price
  @exclusives.push(record)
}

// The special that it would cut next, or none if it has cut them all.
pub fn Crew.next_cut(self) -> Cut? { Cut.all.get(@specials.size) }

pub fn Crew.cut(edit self, special: Special) fails Refusal {
  proved require @next_cut() == special.cut

  if special.cut.price > @cash { fail Refusal.cut_too_dear(special.cut) }
  @cash -= special.cut.price
  @specials.push(special)
}

// Adds all of `records` to the end of the queue, or none of them.
pub fn Crew.enqueue(edit self, records: [Selection]) fails Refusal {
  @check_can_queue(records)
  @queue.extend(records)
}

// Puts `record` at the front of the queue, moving it up if it's already there.
pub fn Crew.play_next(edit self, record: Selection) fails Refusal {
  if @queue.find(record) is some(at) { @queue.remove(at) } else { @check_can_queue([record]) }
  @queue.insert(0, record)
}

fn Crew.check_can_queue(self, records: [Selection]) fails Refusal {
  match records.first_where(record => not @can_play(record)) {
    some(:listed(listed)) => fail Refusal.not_yours(listed)
    some(:special(cut)) if Int(cut) < @specials.size => fail Refusal.being_pressed(cut)
    some(:special(cut)) => fail Refusal.not_cut(cut)
    none => {}
  }

  if @queue.size + records.size > max_queue_size { fail Refusal.queue_full }
}

pub fn Crew.clear_queue(edit self) { @queue.clear() }

// The record that the crew will play in this round, or none if it will be silent.
pub fn Crew.next_record(self) -> Record? {
  claim if result is some(record) { @has_ready(record) and record.selection() == @queue[0] }
  claim (result is none) == (@is_carrying or @queue.is_empty())

  if @is_carrying { return none }
  match try @queue.first() {
    :listed(listed) => Record.listed(listed)
    :special(cut) => Record.special(@specials[Int(cut)])
  }
}

// Whether `record` is the crew's own, and isn't still being pressed.
pub spec fn Crew.has_ready(self, record: Record) -> Bool {
  match record {
    :listed(listed) => @owns(listed)
    :special(special) => Int(special.cut) < @pressed and @specials.get(Int(special.cut)) == special
  }
}

// Whether this is the crew `before`, changed only by playing one round as it was set up.
pub spec fn Crew.has_played_on_from(self, before: Crew) -> Bool {
  is_silent = before.is_carrying or before.queue.is_empty()
  @name == before.name
    and @stack == before.stack
    and @crate == before.crate
    and @exclusives == before.exclusives
    and @specials == before.specials
    and @pressed == @specials.size
    and @queue == (if is_silent { before.queue[..] } else { before.queue[1..] })
    and @has_played == (before.has_played or not is_silent)
    and not @is_carrying
    and @cash >= before.cash
    and @points >= before.points
}

// Takes the record that was just played off the queue, and a dollar from each dancer.
pub fn Crew.finish_round(edit self, crowd: Size, points_per_dancer: Size) {
  claim @takings == old @takings + crowd and @points == old @points + crowd * points_per_dancer
  claim @has_played_on_from(old self)

  if @next_record() is not none {
    @queue.remove(0)
    @has_played = true
  }

  @is_carrying = false
  @pressed = @specials.size
  @takings += crowd
  @cash += crowd
  @points += crowd * points_per_dancer
}
