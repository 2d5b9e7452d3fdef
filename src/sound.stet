// The street, the speaker stacks on it, and how far their sound carries.
import ./records { Record }

pub const last_door = 36
pub const last_round = 16

// A place on the street. The numbers rise from west to east.
pub type Door = Int where 1 <= it <= last_door

// Each crew plays one record in a round.
pub type Round = Int where 1 <= it <= last_round

// A crew's mark on the map. There's one for each crew that the street has room for.
pub type Letter = a | b | c | d | e | f

pub fn Letter.mark(self) -> Text { @name.upper_ascii() }

// The columns say how many doors the sound carries each way. Every aim covers fifteen doors.
pub table Aim | west_reach: u8 | east_reach: u8 {
  wide        | 7              | 7
  west        | 12             | 2
  east        | 2              | 12
}

pub data Stack { door: Door, aim: Aim }

pub fn Stack.distance_to(self, door: Door) -> Int { (door - @door).abs() }

pub fn Stack.reaches(self, door: Door) -> Bool {
  claim result == match @aim {
    :wide => @door - 7 <= door <= @door + 7
    :west => @door - 12 <= door <= @door + 2
    :east => @door - 2 <= door <= @door + 12
  }

  @distance_to(door) <= if door < @door { @aim.west_reach } else { @aim.east_reach }
}

// One playing of a record.
pub data Play { round: Round, crew: Letter, stack: Stack, record: Record }

// An answer follows a rival's record, in the next round, with a stronger version of its riddim.
pub fn Play.answers(self, original: Play) -> Bool {
  claim result
    == (original.round == @round - 1
      and original.crew != @crew
      and original.record.riddim() == @record.riddim()
      and original.record.strength() < @record.strength())

  @round == original.round + 1 and @crew != original.crew and @record.tops(original.record)
}

pub fn audible_at(door: Door, plays: [Play]) -> List<Play> {
  plays.filter(play => play.stack.reaches(door))
}
