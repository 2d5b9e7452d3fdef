// One dancer: what they hear, which crew they choose, and where they walk.
import ./appeal { Excitement, Tastes }
import ./sound { Door, Letter, Play, last_door }

// A dancer would rather wander than dance to anything with less pull than this.
pub const least_pull = 4

const doors_per_point = 3  // A walk of this many doors costs a stack one point of pull.
const welcome = 3  // A crew's hold on a new dancer. It falls by one with each round that they stay.

pub type Heading = west | east

// `pace` is how many doors they walk in a round, and `spot` is how far east of a stack they like to
// dance. No spot is out of a stack's earshot, however it's aimed.
pub data Habits { pace: Int, spot: Int } where 3 <= pace <= 5 and -2 <= spot <= 2

pub type Dancer {
  pub readonly name: Text,
  pub readonly tastes: Tastes,
  habits: Habits,
  pub readonly door: Door,
  heading: Heading,
  pub readonly crew: Letter? = none,  // The one crew that they count for.
  pub readonly rounds_with_crew: Size = 0,
  pub readonly memory: List<Play> = [],  // All that they've heard tonight, oldest first.
}

pub fn Dancer.new(
  name: Str,
  tastes: Tastes,
  habits: Habits,
  door: Door,
  heading: Heading,
) -> Dancer {
  claim result.crew is none and result.memory.is_empty()

  Dancer { name, tastes, habits, door, heading }
}

// How strongly one play draws a dancer. `loyalty` is negative once they've stayed too long.
pub data Pull { play: Play, excitement: Excitement, walk: Int, loyalty: Int }

pub fn Pull.total(self) -> Int { @excitement.total() - @walk + @loyalty }

// The table in README.md. It shares no constant or helper with the code, so a slip there shows.
spec fn Dancer.score(self, play: Play) -> Int {
  record = play.record
  is_answer = any heard in @memory {
    heard.crew != play.crew
      and heard.round == play.round - 1
      and heard.record.riddim() == record.riddim()
      and heard.record.strength() < record.strength()
  }

  is_called_out = record is :special(special)
    and @crew == special.rival
    and every heard in @memory { heard.record != record }

  record.strength()
    + (if is_answer { 6 } else { 0 })
    + (if is_called_out { 4 } else { 0 })
    + (if record.style() == @tastes.loves { 4 } else { 0 })
    - (if record.style() == @tastes.dislikes { 4 } else { 0 })
    + (if record.riddim() == @tastes.riddim { 2 } else { 0 })
    - 4 * @memory.count(heard => heard.record == record)
    - (play.stack.door - @door).abs() / 3
    + (if @crew == play.crew { 2 - (@rounds_with_crew - 1) } else { 0 })
}

pub fn Dancer.pull_of(self, play: Play) -> Pull {
  claim result.total() == @score(play)

  // They judge by their own tastes and their own memory.
  claim result.total()
    == appeal.excitement(@tastes, @crew, @memory, play).total() - result.walk + result.loyalty

  Pull {
    play,
    excitement: appeal.excitement(@tastes, @crew, @memory, play),
    walk: play.stack.distance_to(@door) / doors_per_point,
    loyalty: if @crew == play.crew { welcome - @rounds_with_crew } else { 0 },
  }
}

// In a tie a dancer stays with their crew, or else takes the nearer stack, or else the one that
// they're facing. So no crew gains by its letter.
fn Dancer.rank(self, play: Play) -> (Int, Bool, Int, Bool) {
  is_ahead = (play.stack.door > @door) == (@heading is :east)
  (@pull_of(play).total(), @crew == play.crew, -play.stack.distance_to(@door), is_ahead)
}

// The play that the dancer goes to, or none if they'd rather wander.
pub fn Dancer.choose(self, heard: [Play]) -> Play? {
  claim match result {
    some(chosen) => heard.has(chosen)
      and @score(chosen) >= 4
      and every play in heard { @score(play) <= @score(chosen) }
    none => every play in heard { @score(play) < 4 }
  }

  // A tie never takes a dancer from their crew, or else to a farther stack.
  claim if result is some(chosen) and chosen.crew != @crew {
    every play in heard {
      if @score(play) == @score(chosen) {
        play.crew != @crew and (chosen.stack.door - @door).abs() <= (play.stack.door - @door).abs()
      }
    }
  }

  best = try heard.max_by(play => @rank(play))
  if @pull_of(best).total() >= least_pull { best } else { none }
}

// The dancer after a round in which the street's stacks made `plays`.
pub fn Dancer.after(self, plays: [Play]) -> Dancer {
  // They only count for a crew whose music reached them, and they remember just what did.
  claim if result.crew is some(crew) {
    any play in plays { play.crew == crew and play.stack.reaches(@door) }
  }

  claim result.memory == @memory + plays.filter(play => play.stack.reaches(@door))
  claim result.crew == @choose(plays.filter(play => play.stack.reaches(@door)))?.crew

  // Loyalty is scored by this count, which starts again with each new crew.
  claim result.rounds_with_crew == match result.crew {
    some(crew) => if crew == @crew { @rounds_with_crew + 1 } else { 1 }
    none => 0
  }

  claim result.name == @name and result.tastes == @tastes

  @after_hearing(sound.audible_at(@door, plays))
}

fn Dancer.after_hearing(self, heard: [Play]) -> Dancer {
  var next = self
  match @choose(heard) {
    some(play) => next.dance_to(play)
    none => next.wander()
  }

  next.memory.extend(heard)
  next
}

fn Dancer.dance_to(edit self, play: Play) {
  @rounds_with_crew = if @crew == play.crew { @rounds_with_crew + 1 } else { 1 }
  @crew = play.crew
  @walk(play.stack.door + @habits.spot - @door)
}

fn Dancer.wander(edit self) {
  @crew = none
  @rounds_with_crew = 0
  if @door == 1 { @heading = :east }
  if @door == last_door { @heading = :west }
  @walk(if @heading is :east { @habits.pace } else { -@habits.pace })
}

// Walks east by `doors`, or as far as their pace and the street's ends allow.
fn Dancer.walk(edit self, doors: Int) {
  if doors != 0 {
    @heading = if doors > 0 { :east } else { :west }
  }

  @door = (@door + doors.clamp(-@habits.pace, @habits.pace)).clamp(1, last_door)
}

// Music that's out of earshot changes nothing about a dancer: not their crew, their memory or
// where they walk.
pub proof fn unheard_music_changes_nothing(dancer: Dancer, plays: [Play], others: [Play]) {
  require plays.filter(play => play.stack.reaches(dancer.door))
    == others.filter(play => play.stack.reaches(dancer.door))

  claim dancer.after(plays) == dancer.after(others)
}
