# Notes

## Rules that must always hold
1. A dancer reacts only to music that reaches the place where they stand.
2. An answer impresses only dancers who heard the original.
3. A repeated record is less exciting to anyone who remembers it, and to nobody else.
4. Each dancer counts for at most one crew at a time.
5. An exclusive that I buy is mine alone, and I never pay more than its price or than I have.
6. Nobody else can give orders to my crew, or see my queue.
7. The street report names everyone who moved, and gives a reason that's true.
8. A command that's refused changes nothing.
9. Nothing that other visitors type can get me disconnected while I have a crew and keep reading,
   even in mid-line. The limit is that a client that takes none of what's sent for 30 seconds isn't
   one that keeps reading, even if it's still working slowly through a full buffer of its own.
10. A crew that has played a record is never removed before dawn.
11. If my connection drops in the night after my crew has played, I have two minutes to come back to
    that same night, and nobody can rush a round that I'm not ready for in that time. I never stop
    the clock, and hold nobody up for more than those two minutes, or three and a half if my link
    has died. One limit is that a full server turns me away, and the two minutes run on. The other
    is that a dead link gets no wait if it's only noticed after dawn.
12. Until I play my special, nothing that anyone else is sent, and nothing that a resident does,
    depends on its riddim, its style or whom it names.
13. A call-out sways only the named rival's dancers, only where they can hear it, and only the first
    time that they do.
14. Only I can play my special, never in the round that I cut it for, and I pay just its price and
    never more than I have.
15. What I say goes out as one line, under my own crew's name and nobody else's.
16. Talk changes nothing about the night: no crew, dancer or score, nobody's `ready`, and no clock.
17. While I'm connected with a crew, no newcomer can end the night's reports within two minutes of
    dawn. The limit is that whoever has a crew at dawn is a player, however late they joined, and
    may say `again`.

## Other rules
SPEC.md and README.md give the rest.

### Crews
- Anyone who can reach the server may watch, or take a free place on its one street.
- A crew may join in mid-night, with no money or points. It starts in an open spot, with a crate
  that no other crew has, though crews may choose the same crate.
- No crew may be called `street`, in any case, since that's what reports call the wanderers.
- `resume` takes a crew from any connection that still has it, and its player has to say `ready`
  again.
- Stacks stand at least three doors apart. Moving one after the crew's first record silences it for
  that round, even if it's moved back.
- A queue holds 16 records. Changing crates drops the queued records that the new crate lacks.
- Aims, stacks and purchases are public at once. Residents make theirs as the round plays.

### Rounds and nights
- The first round's clock stops if every ready player leaves or resumes. After that round it runs
  even if no crew is left.
- A round that plays because a wait ran out has played early, so a `ready` just after it counts.
- With rounds of two seconds or less, every `ready` is too late once the clock has played a round.
- A countdown gives the time until the round would play, the last wait would end or a refused `say`
  would go out, if nobody did anything more. It's rounded up, and never says 0s.
- When `again` or a `join` is refused because of a wait, the refusal names everyone who's waited
  for. For a `join`, rule 17's refusal comes first.
- The next night has a new crowd and a full studio. Players who are still connected keep only their
  names and keys.
- Nothing is saved, so stopping the server ends the night.

### Dancers and the report
- Dancers hear a round from where they stood when it began, and count for their new crew while
  they're still walking to it.
- The report counts as a move any change of crew, including to or from wandering. Where several
  reasons hold, it gives one. An answer comes first, and then a call-out, even for a dancer who
  couldn't hear their crew. But one who leaves one answer for another, with no call-out, is given
  what set the two apart.

### Specials
- A dancer who first hears a special while they aren't with its rival never gets its +4.
- A `cut` that's wrong in several ways is refused for the first of these: it's too late, the crew
  has three, the rival isn't another crew that's ahead, and the price.
- `records` counts nobody under `answer` for a special that's being pressed. A special counts as
  played, and its player's reminders stop, even if nobody heard it.
- From round 7 to round 15, a resident that's behind cuts a special in about half of the rounds in
  which it may, before it buys anything. It takes the style with the most fans net of those who
  dislike it, and draws the riddim. It favours playing a special by how many dancers in earshot the
  call-out would sway, and until round 13 it saves a new one that would sway nobody. It never aims
  for one, since its aim is public.

### Connections and what they're sent
- A visitor is sent what's announced from their welcome on, at once, whatever part of a line they've
  sent. A busy server may welcome those who have just connected in any order.
- Joins, departures, resumes and `ready`s are announced up to 60 at once, and then one a second,
  however much talk there is. Past that they still take effect, but only their own player is told.
- A `say` loses only spaces at its ends, so a tab anywhere after the word is refused.
- A connection is closed for a wrong key, for a line of over 256 bytes, after an hour without a
  line, or when it's 64 KB or 256 announcements behind. But a `say` of over 256 bytes is only
  refused, as too long, when its newline comes. A mistyped command closes nothing.
- When the server is full, a newcomer takes the place of a watcher who has never typed anything, or
  else is turned away.
