// Carrying out what a visitor types.
part of game

pub fn Game.handle(edit self, visitor: VisitorId, line: Str, now: MonotonicTime) {
  claim (old self).may_end()
    or @has_respected_others(old self, visitor) and @has_kept_played_crews(old self)

  // A line that isn't a command, or is refused, changes nothing, and only its sender hears of it.
  claim command.parse(line) returns _ or @has_at_most_replied(old self, visitor)
  claim if Game.run failed _ { @has_at_most_replied(old self, visitor) }

  // Talk changes nothing about the night, and goes out only under the speaker's own name.
  claim if command.parse(line) returns :say(words) {
    @has_only_used_the_mike(old self)
      and (@has_said(old self, visitor, words) or @has_at_most_replied(old self, visitor))
  }

  parsed = command.parse(line) catch e { return @tell(visitor, "{e.advice}\n") }
  @run(visitor, parsed, now) catch refusal { @tell(visitor, "{views.refusal(@night, refusal)}\n") }
}

fn Game.run(edit self, visitor: VisitorId, parsed: Command, now: MonotonicTime) fails Refusal {
  // A command that's refused changes nothing, and tells nobody anything.
  claim if fails { identical(self, old self) }

  // Only a player's `again` or a newcomer starts another night, and only once this one may end.
  spec may_start_afresh = (old self).may_end()
    and (parsed is :join(_) or parsed is :again and (old self).letter_of(visitor) is not none)
  claim may_start_afresh or not (old @night).is_over() or identical(@night, old @night)

  // A visitor with no crew can't take the reports from a player within two minutes of dawn.
  claim if (old self).letter_of(visitor) is none and (old self).is_being_read(now) {
    identical(@night, old @night)
  }

  // Unless a night starts, nobody can touch another player's crew, or take their seat without its
  // key.
  claim may_start_afresh or @has_respected_others(old self, visitor)
  claim may_start_afresh or @has_kept_played_crews(old self)
  claim may_start_afresh or every letter, seat in old @seats {
    parsed == :resume(seat.key) or @has_kept_seat(old self, letter)
  }

  // Even then, each player who's still here keeps a seat.
  claim if may_start_afresh {
    every _, was in old @seats {
      was.visitor is none or any _, seat in @seats { seat == was }
    }
  }

  // No command can shift the two seconds after a timed round, or the two minutes after dawn.
  claim @has_played_no_timed_round(old self)
  claim @has_noted_dawn(old self, now)

  // Talk adds its one line, and changes nothing about the night.
  claim if parsed is :say(words) {
    @has_only_used_the_mike(old self) and (fails or @has_said(old self, visitor, words))
  }

  // Whenever a player talks, they're refused only for talking too much.
  claim if parsed is :say(_) and (old self).letter_of(visitor) is not none {
    succeeds or fails :too_much_talk(_)
  }

  match parsed {
    :help => @tell(visitor, views.help)
    :crates => @tell(visitor, views.crates())
    :crate(crate) => @tell(visitor, views.crate(crate))
    :join(name) => @join(visitor, name, now)
    :resume(key) => @resume(visitor, key, now)
    :records => {
      _ = @own_letter(visitor)
      @show_own(visitor, :records)
      @show_status(visitor)
    }
    :studio => @tell(visitor, views.studio(@night))
    :order(order) => {
      letter = @give_order(visitor, order)
      if order is :buy(record) { @announce(views.purchase(@night, letter, record)) }
      if order is :cut(_, _, _) { @show_own(visitor, :newest_special) }
      @show_status(visitor)
    }
    :ready => @get_ready(visitor, now)
    :again => {
      _ = @own_letter(visitor)
      if not @night.is_over() { fail Refusal.night_is_not_over }
      @check_nobody_is_awaited(now)
      @start_another_night(now)
    }
    :say(words) => @say(visitor, words, now)
    :look => @tell(visitor, @look(now))
    :crowd => @tell(visitor, scene.tastes(@night))
    :dancers => @tell(visitor, scene.dancers(@night))
    :dancer(name) => {
      person = @night.dancers.first_where(each => each.name.equals_no_case_ascii(name))
        else fail Refusal.no_such_dancer
      @tell(visitor, scene.story(@night, person))
    }
    :report(round) => {
      at = (round else @night.reports.size) - 1
      chosen = @night.reports.get(at) else fail Refusal.not_played_yet
      @tell(visitor, report.full(@night, chosen))
    }
  }
}

// Returns the crew that took the order.
fn Game.give_order(edit self, visitor: VisitorId, order: Order) -> Letter fails Refusal {
  // A visitor's order changes no crew but the one whose seat they hold.
  claim every letter: Letter {
    (old @seats).get(letter) is some(seat) and seat.visitor == visitor
      or @night.crews.get(letter) == (old @night).crews.get(letter)
  }

  own = @own_letter(visitor)
  @night.obey(own, order)
  own
}

fn Game.say(edit self, visitor: VisitorId, words: Words, now: MonotonicTime) fails Refusal {
  claim @has_only_used_the_mike(old self)
  claim if fails { identical(self, old self) } else { @has_said(old self, visitor, words) }

  // A player is refused only for talking too much.
  claim if (old self).letter_of(visitor) is not none { succeeds or fails :too_much_talk(_) }

  // What goes out is one line, with nothing in it that could disturb a terminal.
  claim if succeeds {
    @messages.last() is some(sent) and is_one_plain_line(sent.text.bytes)
  }

  letter = @own_letter(visitor)
  @mike = @mike.after_line(letter, now)
  @announce("{@night.crews[letter].name} on the mike: {words}\n")
}
