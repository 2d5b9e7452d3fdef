# Sound System Street

Sound System Street is a game inspired by Kingston's sound systems. Up to six crews set up speaker
stacks along one street, and play records all night to win a wandering crowd of sixty dancers. Many
records share a *riddim*, or backing track, and you can take a rival's dancers by answering their
record with a stronger one on the same riddim.

The program is a TCP server, and any line-by-line client will do to play it. You can play with
friends, or alone against the *residents*, which are crews that the server runs itself.

## Your first round
Build the server and start it, from this folder:

    stet build
    tmp/main --listen 127.0.0.1:7000 --seed 7

In another terminal, connect with `nc 127.0.0.1 7000` or `telnet 127.0.0.1 7000`, and type these
lines:

    join Lion
    crate heavy
    aim west
    queue 10 16 11 5
    ready

That brings a crew called Lion, picks a crate of twelve records, points the speakers west and queues
four of the records by number. You're the only player, so `ready` plays round 1 at once, and you get
the street report:

    === 10:00pm, round 1 of 16 ===
    Ironwood plays "Last Boat Home" (ferry riddim, rocksteady, strength 5)
    Duchess plays "Switch Dem" (tamarind riddim, dancehall, strength 7)
    Lion plays "Rent Day Reckoning" (zinc riddim, roots, strength 6)
    Who moved, and why:
      9 street -> Duchess: liked the sound of "Switch Dem"
          Byron, Cedric, Claudette and 6 more
      6 street -> Ironwood: liked the sound of "Last Boat Home"
          Alton, Gladstone, Lorna and 3 more
      6 street -> Duchess: love dancehall
          Dudley, Everton, Fay and 3 more
      6 street -> Duchess: love the tamarind riddim
          Egbert, Fitzroy, Joyce and 3 more
      5 street -> Ironwood: love rocksteady
          Beres, Beverley, Hortense and 2 more
      5 street -> Lion: liked the sound of "Rent Day Reckoning"
          Clive, Junior, Leroy and 2 more
      5 more moved. `report` names everyone.
                    b                                 c.
                    bbbb  b bb        a a   aa      c cc    .         .     ..
      .           b.bbbbbbbbbbbb    a aaaa  aa      ccccc c ...   .   ..... ..
    ___________________<B>______________A>>___________<<C_______________________
      1     4       8       12      16      20      24      28      32      36
       crew         dancers  points  cash
    B  Duchess           21      21   $21
    A  Ironwood          11      11   $11
    C  Lion              10      10   $10
       (wandering)       18
    Next: round 2 at 10:30pm. It plays in 60s, or when all are `ready`.
    Lion (C): door 26, aimed west, heavy crate, $10.
    Up next: 16 "Deep Crossing". Queue: 16 11 5.
    You can answer with 16 "Deep Crossing": 22 in earshot heard the original.

On the map, the numbers are the street's 36 doors. `<<C` is your stack, aimed west, each `c` is one
of your dancers, and each `.` is a wanderer. Record 16 is next in your queue, so type `ready` again
to answer Ironwood.

`help` lists all the commands. `crowd` shows what tonight's dancers like, `records` shows what you
can play, and `quit` leaves.

## Starting a server
| Option | Default | What it sets |
|-|-|-|
| `--listen 127.0.0.1:7000` | required | Where players connect |
| `--round 30s` | 60s | How long players have to prepare each round, which is a second or more |
| `--residents 0` | 2 | How many crews the server runs itself, up to 5 |
| `--seed 7` | random | The crowds, which are the same on every run with that seed |

The server exits with 2 for a bad option, and with 1 if it can't listen. On SIGTERM it tells
everyone that the street is closing, and exits with 0.

Connections aren't encrypted, so someone who can watch the network could take over a crew.

## The rules of play
A night has 16 rounds. In each, all the crews play at the same time. A crew plays the first record
in its queue, or is silent if the queue is empty. Each dancer earns their crew a dollar and a point
a round, or two points in the last four. The crew with the most points at dawn wins, and crews that
tie share the win, unless nobody has scored. Dollars buy the `studio`'s exclusives, which are
stronger than anything in a crate, and spending them costs no points.

The clock starts when a player first says `ready`, and once round 1 has played, it runs until dawn.
A round plays when its time is up, or early once every player is `ready`. A `ready` that comes less
than two seconds after the clock played a round is refused, so that it can't cost you the next one.

### Winning dancers
A stack carries 7 doors each way, or 12 ahead and 2 behind if it's aimed. A dancer scores each
record that reaches them, and goes to the best one. If none scores 4, they wander. In a tie they
stay with their crew, or else take the nearer stack, or else the one that they're facing.

| | Score |
|-|-|
| The record's strength | 2 to 10 |
| It **answers** a record that they heard: a rival's weaker version of the riddim, last round | +6 |
| It's a special that **calls out** their crew, and they haven't heard it before | +4 |
| They love its style, or can't stand it | +4 or -4 |
| It's their favourite riddim | +2 |
| Each time that they've heard it tonight, from any crew | -4 |
| Every three doors between them and the stack | -1 |
| It's their own crew | +2 after one round, and 1 less for each round after that |

So open with a weak version to bait an answer that you can top, and save something for the end.

### Specials
A crew that's behind can fight back with a special: a one-off record of strength 9, cut in secret,
that names a rival with more points. `cut ferry dub Tiger` gives the riddim, the style and the
rival.

| Your record | Title | Price |
|-|-|-|
| 49 | "Lion Warns Tiger" | $20 |
| 50 | "Lion Floors Tiger" | $40 |
| 51 | "Lion Buries Tiger" | $60 |

Pressing takes a round, so you can't queue a special until the coming round has played, or cut one
once round 15 has. Until it plays, others see only that your cash fell. `records` shows you yours,
and after each round you're told how many of the rival's dancers each aim would reach:

    Of Tiger's dancers, your special 49 "Lion Warns Tiger" would reach: wide 12, west 16, east 0.

A special scores, answers and goes stale like any record, and its call-out sways only those who were
with the rival as the round began. None is for sale, or outlasts the night. Residents can be called
out, and from round 7 those that are behind cut specials against a leader.

### On the mike
`say Tiger, your time is up!` sends everyone who's connected this line, watchers and you included:

    Lion on the mike: Tiger, your time is up!

It takes a crew, costs nothing, and works before, during and after the night. The text is 1 to 200
characters, each a space or printable ASCII. Talk isn't kept, and dancers and residents ignore it.
Beware that long talk can wrap on a terminal, and the part that wraps can be made to look like
someone else's line, or the server's.

So that nobody can be flooded off the street, each of the six places may say 10 lines at once, and
then one every five seconds, whatever the others say. Past that it draws on a spare 90 at once, and
then one a second, which they all share. Past both, a `say` is refused. A crew takes over what's
left of its place's allowance, so joining again or resuming earns nothing.

### Coming and going
When you join you're given a key, and `resume KEY` gets your crew back until the next night begins.
While you're away, your crew plays out its queue.

If you lose your connection after your crew has played, the street waits two minutes for you, and
lists you as `Lion (away)`. The clock still runs, but nobody can play a round early that you aren't
ready for, or start another night. If you had said `ready`, that stands for its round, which can
play early even with nobody connected. When the wait runs out, the round plays at once if everyone
else is ready, and a rival can then play round after round to dawn.

`resume` ends the wait, and a later drop begins a new one. Nobody waits after `quit`, or for a
connection that ends after dawn. A server that has all of its 5,000 connections keeps none free for
you.

A link that goes dead without closing, as when Wi-Fi is lost, counts as a lost connection within 90
seconds, and the two minutes run from then. So a drop just before dawn may be noticed too late for a
wait. A 15-second outage ends nothing, and nor does typing nothing for under an hour. A client that
takes none of what's sent for 30 seconds may count as dead. These limits are for a server on Linux.
On a system that lacks the socket options for them, the server logs that and carries on.

A crew that hasn't played a record tonight packs up as soon as its player leaves, however they leave
and even after dawn. Its place, name and door are then free, and its key is dead. One that has
played keeps its place until dawn, so someone determined can still fill the street, by playing one
record with each of several crews.

After dawn the reports stay until a player says `again` or a newcomer joins. For the first two
minutes, a newcomer's `join` is refused while any player is connected.

## What's proved
`stet prove` shows that the game's rules do the following, for every input.

**The dancers**
- A dancer reacts to and remembers just the music that reaches where they stand.
- A dancer adds up each record's score as the table says, goes to one that scores highest, and
  wanders only if none scores 4. In a tie they stay with their crew, or else take the nearer stack.
- Each dancer counts for at most one crew, and a crew is paid for just its own dancers.
- A round records a move for just those who changed crews, with a reason that's true of each. When a
  call-out wins a dancer, that's the reason, unless they also heard it as an answer.

**The records**
- Each crew plays the first record in its queue, unless it has none or is carrying its stack.
- Before dawn, a crew can buy an exclusive exactly when it's unsold and they can afford it. They pay
  just its price, and no other crew owns or plays it that night.
- A crew can cut a special exactly when round 15 hasn't played, it has fewer than three, the rival
  has more points and it can afford it. It gets the one that it asked for, and pays just its price.
  Only that crew plays it, and not in the round that it was cut for.

**The players**
- Until dawn, nobody can take over another player's crew without its key, or change it, except by
  having it play a round as it was set up. No connection runs two crews.
- Nobody can make a round play early while another player who's connected or waited for isn't ready.
  Once round 1 has played, nobody can stop the clock or move a round's deadline.
- Before dawn, a player's `ready` is refused exactly when the clock played the latest round less
  than two seconds ago.
- The street waits for just those who lose their connection before dawn with a crew that has played.
  The wait lasts two minutes, and only their key ends it sooner.
- A crew that has played is never removed before dawn, and one that hasn't leaves with its player.
- Another night starts only after dawn, when nobody is waited for. For two minutes after dawn, while
  a player is connected, a visitor with no crew can't change the night or its reports.
- A command that the game refuses or can't read changes nothing in it, and only its sender is
  answered.
- Only a player can talk. What goes out is one printable line, under their own crew's name, and it
  changes nothing but how much more may be said.

## What's only tested
`stet test --scripts` tries the rest on written and generated cases.

- **Getting to and from the game.** The proofs take as given who sent a line, what it was read as,
  how a visitor left and what time it is. Tests check that a valid command is carried out, that an
  order such as `buy` or `cut` reaches its crew once and unchanged, that the right key gets a crew
  back, that the game is woken on time and that messages reach the right people.
- **Secrets.** Tests play two games that differ only in a queue, the keys or an unplayed special,
  and check that everyone else is sent the same text and that the residents choose alike. The claims
  in src/main.stet limit which code may look up a queue or a special, but don't rule out every leak.
- **The words.** Tests check the reports against what happened, and check the map, the other views,
  the countdowns and the announcement of the winner.
- **The rest of play.** Tests cover the records' strengths, how dancers walk, the last tie-break,
  placing and moving a stack, what packing up frees, queuing a pressed special and losing it with
  the night. They also cover the residents, seeds, the time that each round gets, a dropped player's
  `ready`, starting the next night and players who act at once.
- **The limits.** Tests cover how much talk gets through, floods, long and unfinished lines, wrong
  keys, clients that stop reading and the 5,000 connections.
- **Dead links.** These need real sockets, so test/dead_link.py tries two. slow/links.py, which is
  run by hand, tries 120 dead links and short outages.

It isn't proved that the server never panics, and the proofs say nothing of a call that does. A
panic in a command would end that connection, and one in a timed round would end the server.
