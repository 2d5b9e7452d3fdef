# Sound System Street

An all-night contest inspired by Kingston's sound systems. Up to six crews set up speaker stacks
along one street, and win a wandering crowd of sixty by answering each other's records. It's a TCP
server, and any line-by-line client will do to play it.

    stet build
    tmp/main --listen 127.0.0.1:7000

| Option | Default | |
|-|-|-|
| `--round 30s` | 60s | How long players have to prepare each round |
| `--residents 0` | 2 | How many crews the server runs itself, up to 5 |
| `--seed 7` | random | Gives the same crowds on every run |

## Playing
Connect with `nc 127.0.0.1 7000` or telnet. `help` lists the commands. A first round might go:

    join Lion
    crowd
    crate heavy
    aim west
    records
    queue 10 16 11 5
    ready

After each round everyone gets the street report. This is part of one:

    === 11:30pm, round 4 of 16 ===
    Ironwood plays "Power Cut Kiss" (lantern riddim, lovers, strength 7)
      ...an ANSWER to Duchess's "Too Bright fi Dem"!
    Duchess plays "Hard fi Crack" (almond riddim, dancehall, strength 6)
    Lion plays "Seed and Shell" (tamarind riddim, dub, strength 6)
    Who moved, and why:
      9 Duchess -> Ironwood: heard Duchess's "Too Bright fi Dem", then the answer
          Cedric, Everton, Fay and 6 more
                                      a
                                      aaaa          . cc  c.
                      b b         a a aaaa          cccc  ccc   .
                    bbbbbbb.b   a aaaaaaaaaaaa      cccccccccc  ..
    ____________________B>>____________<A>____________<<C_______________________
      1     4       8       12      16      20      24      28      32      36

A night has 16 rounds, in which every crew plays one record at once. Each dancer earns their crew a
dollar and a point a round, or two points in the last four, and the most points at dawn wins.
Dollars buy the `studio`'s exclusives, which are stronger than anything in a crate.

A round plays when its time is up, or early once every player is `ready`. A `ready` that comes less
than two seconds after the clock played a round is refused, so that it can't cost you the next one.

A stack carries 7 doors each way, or 12 ahead and 2 behind if it's aimed. A dancer scores each
record that reaches them, and goes to the best one. If none scores 4, they wander. In a tie they stay
with their crew, or else take the nearer stack, or else the one that they're facing.

| | Score |
|-|-|
| The record's strength | 2 to 10 |
| It **answers** a record that they heard: a rival's weaker version of the riddim, last round | +6 |
| It's a special that **calls out** their crew, and they haven't heard it before | +4 |
| They love its style, or can't stand it | +4 or -4 |
| It's their favourite riddim | +2 |
| Each time that they've heard it tonight, from any crew | -4 |
| Every three doors between them and the stack | -1 |
| It's their own crew | +2 after one round, and 1 less for each round after that |

So open with a weak version to bait an answer that you can top, and save something for the end.

### Specials
A crew that's behind can fight back with a special: a one-off record of strength 9, cut in secret,
that names a rival with more points. `cut ferry dub Tiger` gives the riddim, the style and the rival.

| Your record | Title | Price |
|-|-|-|
| 49 | "Lion Warns Tiger" | $20 |
| 50 | "Lion Floors Tiger" | $40 |
| 51 | "Lion Buries Tiger" | $60 |

Pressing takes a round, so you can't queue a special until the coming round has played, or cut one
once round 15 has. Until it plays, others see only that your cash fell. `records` shows you yours,
and after each round you're told how many of the rival's dancers each aim would reach:

    Of Tiger's dancers, your special 49 "Lion Warns Tiger" would reach: wide 12, west 16, east 0.

A special scores, answers and goes stale like any record, and its call-out sways only those who were
with the rival as the round began. None is for sale, or outlasts the night. Residents can be called
out, and from round 7 those that are behind cut specials against a leader.

### On the mike
`say Tiger, your time is up!` sends everyone who's connected this line, watchers and you included:

    Lion on the mike: Tiger, your time is up!

It takes a crew, costs nothing, and works before, during and after the night. The text is 1 to 200
characters, each a space or printable ASCII. Talk isn't kept, and dancers and residents ignore it.
Beware that long talk can wrap on a terminal, and the part that wraps can be made to look like
someone else's line, or the server's.

So that nobody can be flooded off the street, each of the six places may say 10 lines at once, and
then one every five seconds, whatever the others say. Past that it draws on a spare 90 at once, and
then one a second, which they all share. Past both, a `say` is refused. A crew takes over what's
left of its place's allowance, so joining again or resuming earns nothing.

### Coming and going
When you join you're given a key, and `resume KEY` gets your crew back until the next night begins.
While you're away, your crew plays out its queue.

If you lose your connection after your crew has played, the street waits two minutes for you, and
lists you as `Lion (away)`. The clock still runs, but nobody can play a round early that you aren't
ready for, or start another night. If you had said `ready`, that stands for its round, which can
play early even with nobody connected. When the wait runs out, the round plays at once if everyone
else is ready, and a rival can then play round after round to dawn.

`resume` ends the wait, and a later drop begins a new one. Nobody waits after `quit`, or for a
connection that ends after dawn. A server that has all of its 5,000 connections keeps none free for
you.

A link that goes dead without closing, as when Wi-Fi is lost, counts as a lost connection within 90
seconds, and the two minutes run from then. So a drop just before dawn may be noticed too late for a
wait. A 15-second outage ends nothing, and nor does typing nothing for under an hour. A client that
takes none of what's sent for 30 seconds may count as dead. These limits are for a server on Linux.
On a system that lacks the socket options for them, the server logs that and carries on.

A crew that hasn't played a record tonight packs up as soon as its player leaves, however they leave
and even after dawn. Its place, name and door are then free, and its key is dead. One that has
played keeps its place until dawn, so someone determined can still fill the street, by playing one
record with each of several crews.

After dawn the reports stay until a player says `again` or a newcomer joins. For the first two
minutes, a newcomer's `join` is refused while any player is connected.

## What's proved
**The dancers**
- A dancer counts only for a crew whose speakers reached where they stood, and remembers just what
  reached them. Music out of earshot changes nothing about them.
- A dancer scores each record by the table above, goes to one that scores highest, and wanders only
  if none scores 4. In a tie they stay with their crew, or else take the nearer stack.
- An answer's bonus goes to just those dancers who heard the original.
- A call-out's bonus goes to just those dancers who were with the named rival and hadn't heard that
  special.
- Each earlier hearing makes a record less exciting, and hearing other records never does.
- Each dancer counts for at most one crew, and a crew is paid for just its own dancers.

**The night**
- In each round a crew plays the first record in its queue, and is silent only if the queue is
  empty or it's carrying its stack. The winners are the crews with the most points, if any scored.
- No exclusive belongs to two crews, and only its owner plays it. Before dawn a crew can buy one
  exactly when it's unsold and they can afford it, and they pay just its price. No order or round
  takes it away.
- A crew can cut a special exactly when round 15 hasn't played, it has fewer than three, the rival
  has more points and it can afford it. It gets the one that it asked for, and pays just its price.
  Only that crew plays it, and not in the round that it was cut for.
- A round's report has a move for each dancer who changed crews and for nobody else, and each
  move's reason is true of that dancer. Putting the report into words is only tested.
- When a call-out wins a dancer over, the report gives that as the reason, unless they also heard the
  special as an answer. Then it gives the answer. A move to an answer is never put down to "couldn't
  hear their crew".

**The players**

A player is *awaited* while the street waits for them to `resume`.
- Until dawn, nothing that a visitor types changes another player's crew, and nor does their
  leaving, or the clock. The most that each can do is have it play one round as its player set it
  up. That holds while its player is away too, but once the street has stopped waiting for them, a
  rival can play round after round to dawn.
- No visitor can make a round play early while another player who's connected or awaited isn't
  ready, or shorten or stretch the time on a running clock.
- Before the first round, the clock runs just while a player is ready. Then it runs until dawn,
  whoever is away.
- Before dawn, a player's `ready` is refused exactly when the clock played the latest round less
  than two seconds ago.
- A player is awaited exactly when they lose their connection before dawn with a crew that has
  played. The wait lasts two minutes, and only their key can end it sooner. When it runs out, the
  round plays if everyone else is ready.
- A crew that has played is never removed before dawn, and one that hasn't leaves with its player.
- `resume` takes over a crew only with its key, and no connection runs two crews.
- Only after dawn, and with nobody awaited, can a join or a player's `again` start another night.
  Each connected player then keeps their name and key.
- For two minutes after dawn, while a player is connected, nothing that a visitor with no crew types
  changes the night or its reports.
- A command that's refused or mistyped changes nothing in the game, and only its sender hears of it.
  This leaves out a wrong key and a line of over 256 bytes. Those end the connection, unless the
  long line is a `say`, which is only refused.
- Only a player with a crew can talk. A `say` that goes out is one printable line for everyone, with
  that crew's name and then the words.
- A player's valid `say` is refused only as too much talk. How much is too much is only tested, so
  it isn't proved that any line gets through.
- A `say` changes nothing but how much more may be said: no crew, dancer, score, report, `ready` or
  clock.
- A crew's queue and unplayed specials are looked up only to run that crew, or to tell its own
  player. That's just part of keeping them secret, and the rest is only tested. The proof wouldn't
  notice a `queue` or `cut` command being repeated to others, a view that showed how many specials a
  crew has, a leak from the crew's own code (src/crew.stet), a guess made by trying orders on a copy
  of a crew, or a resident giving its own special away.

**Where the proofs stop.** They take as given who sent each line, what it was read as, how each
visitor left and what time it is. They end when a message is addressed, before it's delivered. The
rules for buying and cutting are proved of an order that has reached the crew. That what you type
reaches your crew, once and unchanged, is only tested.

## What's only tested
- That nothing sent to others depends on a queue or a key. Two games that differ only in those are
  played side by side, and what everyone else is sent, and what the residents choose, must match.
- That nothing sent to others, and nothing that a resident does, depends on another crew's unplayed
  special. That's tested in the same way, for a player's special and for a resident's.
- That a special's two crews are still on the street when its title is printed, that it can be queued
  once it's pressed, and that it ends with the night. What its player is told about it.
- The words of a report. Tests read them as a player would, and check each against what happened.
- That a line is credited to the connection that sent it, and a message reaches just its addressee.
- That the server tells `quit` from a lost connection, and wakes the game when a round or a wait is
  due. That a dropped player's `ready` stands, and that `again` and `join` work once a wait is over.
  Drawn comings and goings are also checked against a plain model of who is waited for.
- That a dead link is noticed in time, and that a short outage ends nothing. That takes real sockets,
  so test/dead_link.py tries two cases, and slow/links.py, which is run by hand, tries 120.
- That a crew that has packed up leaves its name and door free, and that no report refers to it.
- That other visitors can't flood a player with messages until they're dropped for falling behind.
  How much talk is too much, and that one crew can't use up another's own allowance.
- That a client that's partway through a line is sent everything at once, and that no part of a
  long `say` is read as a command.
- That the countdowns for a round, a wait and talk are right.
- That a seed gives the same crowds, however the nights are played.
- Reading commands, including the words of a `say`. That a valid command is carried out, and that
  the right key does get your crew back.
- The records' strengths, how dancers walk, the last tie-break, the gap between stacks and the cost
  of moving one, the map and the other views, that each round gets its whole time, how the
  residents play, players who act at once or stop reading, and the limit of 5,000 connections.

The rules for a name and for what can be said, and the ranges of doors and rounds, are checked as
each command is read. It isn't proved that the server never panics. A panic in a command would end
that connection, and one in a timed round the server.

Connections aren't encrypted, so someone who can watch the network could take a crew's key.
