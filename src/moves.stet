// Who changed crews in a round, and why.
import ./appeal
import ./dancer { Dancer, Pull, least_pull }
import ./records { Record }
import ./sound { Letter, Play }

pub type Reason =
  // Something drew them to the new crew.
  | answered(original: Play)
  | called_out(rival: Letter)
  | loves_style(Record)
  | loves_riddim(Record)
  | stronger(new: Record, former: Record)
  | good_tune(Record)
  | nearer
  // Something drove them from the old one.
  | lost_the_sound
  | heard_before(Record)
  | dislikes_style(Record)
  | too_weak(Record)
  | too_far
  | restless

// `from` and `to` are none for a dancer who's wandering.
pub data Move { name: Text, from: Letter?, to: Letter?, reason: Reason }

spec fn hears(person: Dancer, plays: [Play], crew: Letter?, record: Record) -> Bool {
  any play in plays {
    crew == play.crew and play.record == record and play.stack.reaches(person.door)
  }
}

// Whether `play` is of a special that names this dancer's crew, and that they've never heard.
spec fn calls_out(play: Play, person: Dancer) -> Bool {
  play.record is :special(special)
    and person.crew == special.rival
    and every heard in person.memory { heard.record != play.record }
}

// What has to be so, of a dancer as the round began, for the report to give `reason`.
spec fn is_true(reason: Reason, person: Dancer, plays: [Play], to: Letter?) -> Bool {
  from = person.crew
  match reason {
    :answered(original) => person.memory.has(original) and any play in plays {
      to == play.crew and play.answers(original) and play.stack.reaches(person.door)
    }
    :called_out(rival) => from == rival and any play in plays {
      to == play.crew and play.stack.reaches(person.door) and calls_out(play, person)
    }
    :loves_style(record) =>
      hears(person, plays, to, record) and record.style() == person.tastes.loves
    :loves_riddim(record) =>
      hears(person, plays, to, record) and record.riddim() == person.tastes.riddim
    :stronger(new, former) => hears(person, plays, to, new)
      and hears(person, plays, from, former)
      and new.strength() > former.strength()
    :good_tune(record) => hears(person, plays, to, record) and record.strength() >= 4
    :nearer => any new in plays {
      to == new.crew and new.stack.reaches(person.door) and any former in plays {
        from == former.crew
          and former.stack.reaches(person.door)
          and new.stack.distance_to(person.door) < former.stack.distance_to(person.door)
      }
    }
    :lost_the_sound => from is not none and every play in plays {
      if from == play.crew { not play.stack.reaches(person.door) }
    }
    :heard_before(record) => hears(person, plays, from, record)
      and any heard in person.memory { heard.record == record }
    :dislikes_style(record) =>
      hears(person, plays, from, record) and record.style() == person.tastes.dislikes
    :too_weak(record) => hears(person, plays, from, record) and record.strength() < 4
    :too_far => any play in plays {
      from == play.crew
        and play.stack.reaches(person.door)
        and play.stack.distance_to(person.door) >= 3
    }
    :restless => from is not none and person.rounds_with_crew >= 4
  }
}

// The move that `person` makes in a round of `plays`, or none if they keep to the same crew, or
// keep wandering.
pub fn move_of(person: Dancer, plays: [Play]) -> Move? {
  claim (result is none) == (person.after(plays).crew == person.crew)
  claim if result is some(move) {
    move.name == person.name and move.from == person.crew and move.to == person.after(plays).crew
  }

  claim if result is some(move) { is_true(move.reason, person, plays, move.to) }

  // A call-out gives way only to an answer, and an answer is never put down to a lost sound.
  claim if result is some(move)
      and person.choose(sound.audible_at(person.door, plays)) is some(new) {
    heard_original = any original in person.memory { new.answers(original) }
    if calls_out(new, person) {
      if heard_original { move.reason is :answered(_) } else { move.reason is :called_out(_) }
    } else {
      not (heard_original and move.reason is :lost_the_sound)
    }
  }

  heard = sound.audible_at(person.door, plays)
  chosen = person.choose(heard)
  if chosen?.crew == person.crew { return none }

  former = heard.first_where(play => person.crew == play.crew)
  reason = why_move(
    person,
    former.map(play => person.pull_of(play)),
    chosen.map(play => person.pull_of(play)),
  )
  Move { name: person.name, from: person.crew, to: chosen?.crew, reason }
}

// An answer comes first, then a call-out, and then the rest. `former` is none if they heard nothing
// from a crew of their own, and `chosen` is none if they wander off.
fn why_move(person: Dancer, former: Pull?, chosen: Pull?) -> Reason {
  match (former, chosen) {
    (_, some(new)) if is_won_by_answer(former, new) => answered(person, new.play)
    (_, some(new)) if is_call_out(new) and person.crew is some(own) => :called_out(own)
    (some(left), some(new)) => why_switch(left, new)
    (some(left), none) => why_leave(left)
    (none, some(new)) if person.crew is none => why_join(new)
    (none, _) => :lost_the_sound
  }
}

// An answer doesn't explain leaving another answer, unless it also calls their crew out.
fn is_won_by_answer(former: Pull?, new: Pull) -> Bool {
  is_leaving_answer = former is some(left) and is_answer(left)
  is_answer(new) and (is_call_out(new) or not is_leaving_answer)
}

fn is_answer(pull: Pull) -> Bool { pull.excitement.answer > 0 }

fn is_call_out(pull: Pull) -> Bool { pull.excitement.call_out > 0 }

fn answered(person: Dancer, play: Play) -> Reason {
  :answered(appeal.original_of(person.memory, play) else panic("an answer has an original"))
}

// Each of these names the first thing that told in favour of the move, starting with the
// weightiest.

fn why_switch(left: Pull, new: Pull) -> Reason {
  (was, now) = (left.excitement, new.excitement)
  if was.staleness > now.staleness { return :heard_before(left.play.record) }
  if now.love > was.love { return :loves_style(new.play.record) }
  if was.dislike > now.dislike { return :dislikes_style(left.play.record) }
  if now.strength > was.strength { return :stronger(new.play.record, left.play.record) }
  if now.riddim > was.riddim { return :loves_riddim(new.play.record) }
  if left.loyalty < 0 { :restless } else { :nearer }
}

fn why_leave(left: Pull) -> Reason {
  if left.excitement.staleness > 0 { return :heard_before(left.play.record) }
  if left.excitement.dislike > 0 { return :dislikes_style(left.play.record) }
  if left.excitement.strength < least_pull { return :too_weak(left.play.record) }
  if left.loyalty < 0 { :restless } else { :too_far }
}

fn why_join(new: Pull) -> Reason {
  if new.excitement.love > 0 { return :loves_style(new.play.record) }
  if new.excitement.riddim > 0 { return :loves_riddim(new.play.record) }
  :good_tune(new.play.record)
}
