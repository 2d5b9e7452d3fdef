// How exciting a record is to one dancer, given their tastes, their crew and what they remember.
import ./records { Record, Riddim, Style }
import ./sound { Letter, Play }

const style_points = 4
const riddim_points = 2
const answer_points = 6
const call_out_points = 4
const repeat_points = 4

pub data Tastes { loves: Style, dislikes: Style, riddim: Riddim } where loves != dislikes

// The parts are kept apart so that the street report can say which of them moved a dancer.
// `dislike` and `staleness` count against the record.
pub data Excitement {
  strength: Int,
  love: Int = 0,
  dislike: Int = 0,
  riddim: Int = 0,
  answer: Int = 0,
  call_out: Int = 0,
  staleness: Int = 0,
}

pub fn Excitement.total(self) -> Int {
  @strength + @love - @dislike + @riddim + @answer + @call_out - @staleness
}

pub fn times_heard(memory: [Play], record: Record) -> Int {
  memory.count(heard => heard.record == record)
}

// The remembered play that `play` answers, if there is one.
pub fn original_of(memory: [Play], play: Play) -> Play? {
  memory.first_where(heard => play.answers(heard))
}

// Whether `record` is a special that names a dancer's `crew`, and is new to them.
pub fn is_swayed(crew: Letter?, memory: [Play], record: Record) -> Bool {
  record is :special(special) and crew == special.rival and times_heard(memory, record) == 0
}

// `crew` is the one that the dancer was with as the round began.
pub fn excitement(tastes: Tastes, crew: Letter?, memory: [Play], play: Play) -> Excitement {
  // An answer impresses those who heard the original, and nobody else.
  claim (result.answer > 0) == any heard in memory {
    heard.crew != play.crew
      and heard.round == play.round - 1
      and heard.record.riddim() == play.record.riddim()
      and heard.record.strength() < play.record.strength()
  }

  // A record is stale to those who remember it, and to nobody else.
  claim (result.staleness > 0) == any heard in memory { heard.record == play.record }

  // A call-out sways only the named rival's dancers, and only the first time that they hear it.
  claim (result.call_out > 0)
    == (play.record is :special(special)
      and crew == special.rival
      and every heard in memory { heard.record != play.record })

  claim result.answer >= 0 and result.call_out >= 0 and result.staleness >= 0

  record = play.record
  Excitement {
    strength: record.strength(),
    love: if record.style() == tastes.loves { style_points } else { 0 },
    dislike: if record.style() == tastes.dislikes { style_points } else { 0 },
    riddim: if record.riddim() == tastes.riddim { riddim_points } else { 0 },
    answer: if original_of(memory, play) is not none { answer_points } else { 0 },
    call_out: if is_swayed(crew, memory, record) { call_out_points } else { 0 },
    staleness: repeat_points * times_heard(memory, record),
  }
}

// Having heard a record once more always makes it less exciting, whoever played it and when.
pub proof fn a_repeat_is_less_exciting(
  tastes: Tastes,
  crew: Letter?,
  memory: [Play],
  longer: [Play],
  earlier: Play,
  play: Play,
) {
  require longer == memory + [earlier] and earlier.record == play.record

  claim excitement(tastes, crew, longer, play).total()
    < excitement(tastes, crew, memory, play).total()
}

// Hearing some other record changes nothing, unless `play` answers it.
pub proof fn other_records_spoil_nothing(
  tastes: Tastes,
  crew: Letter?,
  memory: [Play],
  longer: [Play],
  earlier: Play,
  play: Play,
) {
  require longer == memory + [earlier] and earlier.record != play.record

  claim if play.answers(earlier) {
    excitement(tastes, crew, longer, play).total() >= excitement(tastes, crew, memory, play).total()
  } else {
    excitement(tastes, crew, longer, play).total() == excitement(tastes, crew, memory, play).total()
  }
}

// An answer is more exciting to a dancer who heard the original than to one who heard nothing.
pub proof fn an_answer_impresses(tastes: Tastes, crew: Letter?, original: Play, play: Play) {
  require play.answers(original)

  claim excitement(tastes, crew, [original], play).total()
    > excitement(tastes, crew, [], play).total()
}
