// Who runs which crew, and what each visitor is told.
import ./command { Command }
import ./crew { Name, Refusal }
import ./crowd
import ./night { Night, Order }
import ./sound { Letter }
import ./views

// One connection. A visitor only watches until they join.
pub type VisitorId = distinct Int

pub type Audience = everyone | only(VisitorId)
pub data Message { to: Audience, text: Text }

// A player's hold on a crew. `visitor` is none while the player is away.
data Seat { visitor: VisitorId? }

pub type Game { night: Night, seats: Map<Letter, Seat> = Map(), messages: List<Message> = [] }

pub fn Game.new(seed: Int) -> Game { Game { night: Night.new(crowd.gather(seed)) } }

pub fn Game.take_messages(edit self) -> List<Message> { replace(edit @messages, []) }

fn Game.tell(edit self, visitor: VisitorId, take text: Text) {
  @messages.push(Message { to: :only(visitor), text })
}

fn Game.announce(edit self, take text: Text) { @messages.push(Message { to: :everyone, text }) }

pub fn Game.handle(edit self, visitor: VisitorId, line: Str) {
  parsed = command.parse(line) catch e { return @tell(visitor, "{e.advice}\n") }
  @run(visitor, parsed) catch refusal { @tell(visitor, "{views.refusal(refusal)}\n") }
}

fn Game.run(edit self, visitor: VisitorId, parsed: Command) fails Refusal {
  match parsed {
    :help => @tell(visitor, views.help)
    :crates => @tell(visitor, views.crates())
    :crate(crate) => @tell(visitor, views.crate(crate))
    :join(name) => @join(visitor, name)
    :records => @tell(visitor, views.own_records(@night, @own_letter(visitor)))
    :order(order) => {
      letter = @give_order(visitor, order)
      @tell(visitor, views.status(@night, letter))
    }
  }
}

// ## Seats

fn Game.letter_of(self, visitor: VisitorId) -> Letter? {
  Letter.all.first_where(letter => @seats.get(letter) is some(seat) and seat.visitor == visitor)
}

fn Game.own_letter(self, visitor: VisitorId) -> Letter fails Refusal {
  @letter_of(visitor) else fail Refusal.no_crew
}

fn Game.join(edit self, visitor: VisitorId, name: Name) fails Refusal {
  if @letter_of(visitor) is not none { fail Refusal.already_joined }
  letter = @night.join(name)
  @seats[letter] = Seat { visitor }
  @announce("{name} rolls up as crew {letter.mark()}.\n")
  @tell(visitor, views.status(@night, letter))
}

// Returns the crew that took the order.
fn Game.give_order(edit self, visitor: VisitorId, order: Order) -> Letter fails Refusal {
  // A visitor's order changes no crew but the one whose seat they hold.
  claim every letter: Letter {
    (old @seats).get(letter) is some(seat) and seat.visitor == visitor
      or @night.crews.get(letter) == (old @night).crews.get(letter)
  }

  own = @own_letter(visitor)
  @night.obey(own, order)
  own
}

// Before the first round a crew leaves with its player. After that it plays on without them.
pub fn Game.depart(edit self, visitor: VisitorId) {
  letter = @letter_of(visitor) else return
  name = @night.crews[letter].name
  if @night.has_begun() {
    @seats[letter].visitor = none
    @announce("{name}'s selector has stepped away.\n")
  } else {
    @seats.retain((each, _) => each != letter)
    @night.withdraw(letter)
    @announce("{name} packs up and leaves.\n")
  }
}
