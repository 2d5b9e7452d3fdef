// What visitors are told, and which of them each message is for.
part of game

// More than six players need, and far too few to put anyone behind with their mail.
const mention_limit = BucketLimit { n: 1, per: 1s, burst: 60 }

pub type Audience = everyone | only(VisitorId)

// If `is_last` is set, the connection ends after the message.
pub data Message { to: Audience, text: Text, is_last: Bool = false }

pub fn Game.take_messages(edit self) -> List<Message> { replace(edit @messages, []) }

fn Game.tell(edit self, visitor: VisitorId, take text: Text) {
  @messages.push(Message { to: :only(visitor), text })
}

// This is for what can happen only so often, such as a round, a purchase or a line on the mike.
fn Game.announce(edit self, take text: Text) { @messages.push(Message { to: :everyone, text }) }

// Announces something that `visitor` could do over and over. Past the limit, only they are told.
fn Game.mention(edit self, visitor: VisitorId, take text: Text, now: MonotonicTime) {
  is_allowed = @mentions.try_take(mention_limit, now) is :allowed
  if is_allowed { @announce(text) } else { @tell(visitor, text) }
}

// ## What anyone may see

fn Game.look(self, now: MonotonicTime) -> Text {
  scene.map_key + @overview() + @what_comes_next(now)
}

fn Game.overview(self) -> Text { scene.map(@night) + report.scores(@night) }

fn Game.what_comes_next(self, now: MonotonicTime) -> Text {
  match @night.next_round() {
    some(round) => views.round_call(round, @time_left(now))
    none => report.dawn(@night)
  }
}

fn Game.waiting_text(self, now: MonotonicTime) -> Text {
  views.waiting_for(@night, @unready(), @awaited(), @time_left(now))
}

fn Game.show_street(edit self, now: MonotonicTime) {
  @announce(@overview() + @what_comes_next(now))
  if @night.is_over() { return }
  for _, seat in copy @seats {
    visitor = seat.visitor else continue
    @show_status(visitor)
    @show_own(visitor, :hints)
  }
}

// ## What only a crew's player may see

fn Game.show_seat(edit self, visitor: VisitorId, now: MonotonicTime) {
  @tell(visitor, @look(now))
  @show_status(visitor)
}

// This and `warn_of_silence` are the only ways to tell anyone about a queue. Each reads just the
// visitor's own, and returns nothing, so that what it read can't end up in another message.
fn Game.show_status(edit self, visitor: VisitorId) {
  claim before Crew.queued(own) { (old self).is_run_by(own, visitor) }
  claim before Crew.next_record(own) { (old self).is_run_by(own, visitor) }
  claim @has_at_most_replied(old self, visitor)

  letter = @letter_of(visitor) else panic("only a player has a status")
  @tell(visitor, views.status(@night, letter))
}

fn Game.warn_of_silence(edit self, visitor: VisitorId) {
  claim before Crew.next_record(own) { (old self).is_run_by(own, visitor) }
  claim @has_at_most_replied(old self, visitor)

  letter = @letter_of(visitor) else panic("only a player has a stack")
  if @night.crews[letter].next_record() is none { @tell(visitor, "Your stack will be silent.\n") }
}

type OwnView = records | newest_special | hints

// In the same way, this is the only view of a crew's specials, apart from its next record.
fn Game.show_own(edit self, visitor: VisitorId, view: OwnView) {
  claim before Crew.records(own) { (old self).is_run_by(own, visitor) }
  claim before Crew.own_specials(own) { (old self).is_run_by(own, visitor) }
  claim @has_at_most_replied(old self, visitor)

  letter = @letter_of(visitor) else panic("only a player has records")
  @tell(visitor, match view {
    :records => views.own_records(@night, letter)
    :newest_special => views.newest_special(@night, letter)
    :hints => views.answers(@night, letter) + views.call_outs(@night, letter)
  })
}
