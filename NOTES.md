# Notes

## Open questions
- Is a very slow reader one who "keeps reading", in rule 9? Once a client's own buffer is full, its
  system takes nothing more until much of that has been read. So one that's about 100 KB behind, and
  reads 2 KB a second or less, can look just like a dead link. For now it counts as one.
- Should someone who joins just before dawn be able to end the reports? They're a player by then, so
  their `again` works at once. The ticket that added rule 18 leaves `again` as it was.

## Rules that must always hold
1. A dancer reacts only to music that reaches the place where they stand.
2. An answer impresses only dancers who heard the original.
3. A repeated record is less exciting to anyone who remembers it, and to nobody else.
4. Each dancer counts for at most one crew at a time.
5. An exclusive that I buy is mine alone, and I never pay more than its price or than I have.
6. Nobody else can give orders to my crew, or see my queue.
7. The street report names everyone who moved, and gives a reason that's true.
8. A command that's refused changes nothing.
9. Nothing that other visitors type can get me disconnected while I have a crew and keep reading,
   even in mid-line.
10. A crew that has played a record is never removed before dawn.
11. If my connection drops in the night after my crew has played, I have two minutes to come back to
    that same night, and nobody can rush a round that I'm not ready for in that time. One limit is
    that a full server keeps no connection free for me: I'm turned away, and the two minutes run on.
    The other is that a dead link gets no wait if it's only noticed after dawn.
12. A player who stays away holds nobody up for more than two minutes, and never stops the clock.
    One whose link has died holds nobody up for more than three and a half.
13. Until I play my special, nothing that anyone else is sent, and nothing that a resident does,
    depends on its riddim, its style or whom it names.
14. A call-out sways only the named rival's dancers, only where they can hear it, and only the first
    time that they do.
15. Only I can play my special, never in the round that I cut it for, and I pay just its price and
    never more than I have.
16. What I say goes out as one line, under my own crew's name and nobody else's.
17. Talk changes nothing about the night: no crew, dancer or score, nobody's `ready`, and no clock.
18. While I'm connected with a crew, no newcomer can end the night's reports within two minutes of
    dawn.

## Other rules
- Anyone who can reach the server may watch, or take a free place on its one street.
- A visitor is sent what's announced from their welcome on. A busy server may welcome those who
  have just connected in any order.
- Nothing is saved, so stopping the server ends the night.
- The first round's clock starts when a player says `ready`, and stops if every ready player
  leaves or resumes. After that round it runs until dawn, even if no crew is left.
- A round that plays because a wait ran out has played early, so a `ready` just after it counts.
- With rounds of two seconds or less, every `ready` is too late once the clock has played a round.
- The street waits two minutes for a player whose crew has played tonight, if their connection ends
  before dawn in any way but `quit`. `resume` ends the wait, and a later drop begins a new one.
- An awaited player counts as a connected one does, and is listed as `Lion (away)`. Their `ready`
  stands for its round, so that round plays early once nobody else is waited for, even if nobody is
  connected.
- When a wait runs out, the round plays at once if everyone who still counts is ready. An absent
  player's crew plays out its queue, and its key works until the next night begins.
- If dawn comes during a wait, `again` and a newcomer's `join` are refused. The refusal names
  everyone who's awaited, and gives the seconds until the last wait ends. For a `join`, rule 18's
  refusal comes first.
- A crew that hasn't played a record tonight packs up as soon as its player leaves, however they
  leave, even after dawn. Its place, name and door are free, and its key is dead.
- `resume` takes a crew from any connection that still has it, and its player has to say `ready`
  again. A wrong key ends the connection, but a mistyped command doesn't.
- A crew may join in mid-night, with no money or points. It starts in an open spot, with a crate
  that no other crew has, though crews may choose the same crate.
- No crew may be called `street`, in any case, since that's what reports call the wanderers.
- Stacks stand at least three doors apart. Moving one after the crew's first record silences it for
  that round, even if it's moved back.
- A crew with an empty queue is silent. A queue holds 16 records. Changing crates drops the queued
  records that the new crate lacks.
- Aims, stacks and purchases are public at once. Residents make theirs as the round plays.
- Dancers hear a round from where they stood when it began, and count for their new crew while
  they're still walking to it. In a tie they stay with their crew, or else take the nearer stack,
  or else the one that they're facing.
- The report counts as a move any change of crew, including to or from wandering. Where several
  reasons hold, it gives one.
- A dancer whom a call-out sways, and who goes to that crew, has it as their reason, unless they
  also took it as an answer. Then the answer is the reason. An answer also comes before "couldn't
  hear their crew". Otherwise, one who leaves one answer for another is given what set them apart.
- A dancer who first hears a special while they aren't with its rival never gets its +4.
- A `cut` that's wrong in several ways is refused for the first of these: it's too late, the crew
  has three, the rival isn't another crew that's ahead, and the price.
- `records` counts nobody under `answer` for a special that's being pressed. A special counts as
  played, and its player's reminders stop, even if nobody heard it.
- From round 7 to round 15, a resident that's behind cuts a special in about half of the rounds in
  which it may, before it buys anything. It names a leader, takes the style with the most fans net
  of those who dislike it, and draws the riddim. It favours playing a special by how many dancers in
  earshot the call-out would sway, and until round 13 it saves a new one that would sway nobody. It
  never aims for one, since its aim is public.
- Spending takings costs no points. Crews that tie on points share the win. Nobody wins with no
  points.
- The next night has a new crowd and a full studio. Players who are still connected keep only their
  names and keys.
- Joins, departures, resumes and `ready`s are announced up to 60 at once, and then one a second.
  Past that they still take effect, but only their own player is told.
- Each of the six places may `say` 10 lines at once, and then one every five seconds, whatever the
  others say. Past that it draws on a spare 90 at once, and then one a second, which they all share.
  Past both, a `say` is refused with the seconds until a line would go out if nobody else spoke. A
  crew takes over what's left of its place's allowance, so joining again or resuming earns nothing.
  Talk has no effect on how many joins and the like are announced.
- "It plays in" gives the time until the round would play if nobody did anything more. Every
  countdown is rounded up, and none says 0s.
- A `say` loses only spaces at its ends, so a tab anywhere after the word is refused.
- A connection is closed after an hour without a line, for a line of over 256 bytes, or when it's
  64 KB or 256 announcements behind. But a `say` of over 256 bytes is only refused, as too long,
  when its newline comes. Whatever part of a line someone has sent, they're sent everything at once.
- The server takes 5,000 connections. When it's full, a newcomer takes the place of a watcher who
  has never typed anything, or else is turned away.
