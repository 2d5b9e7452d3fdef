// How a crew's records stand with the dancers in its earshot. Apart from the crew's own specials,
// it uses only what anyone can look up.
import ./appeal
import ./crew { Crew }
import ./night { Night }
import ./records { Record }
import ./sound { Letter, Play }

// Each number counts dancers in earshot.
pub data Prospect {
  record: Record,
  fans: Int,            // They love its style.
  remember: Int,        // They've heard it tonight.
  impressed: Int,       // They'd take it as an answer in the coming round.
  called_out: Int = 0,  // It's a special whose call-out would sway them.
}

pub fn of(tonight: Night, letter: Letter) -> List<Prospect> {
  claim before Crew.records(whose) { tonight.crews.get(letter) == whose }

  own = tonight.crews[letter]
  listeners = tonight.dancers.filter(person => own.stack.reaches(person.door))
  own.records().map(record => {
    play = answer_with(tonight, letter, record)
    Prospect {
      record,
      fans: listeners.count(person => person.tastes.loves == record.style()),
      remember: listeners.count(person => appeal.times_heard(person.memory, record) > 0),
      impressed: listeners.count(person => {
        play is some(answer) and appeal.original_of(person.memory, answer) is not none
      }),
      called_out: listeners.count(person => appeal.is_swayed(person.crew, person.memory, record)),
    }
  })
}

// The crew's play of `record` in the coming round, if it could be made and would answer anything.
// Few would, so this saves searching each dancer's memory for the rest.
fn answer_with(tonight: Night, letter: Letter, record: Record) -> Play? {
  own = tonight.crews[letter]
  play = Play { round: try tonight.next_round(), crew: letter, stack: own.stack, record }
  is_answer = (try tonight.reports.last()).plays.any(original => play.answers(original))
  if is_answer and own.can_play(record.selection()) { play } else { none }
}
