# Sound System Street

An all-night contest inspired by Kingston's sound systems. Up to six crews set up speaker stacks
along one street, and win a wandering crowd of sixty by answering each other's records. It's a TCP
server, and any line-by-line client will do to play it.

    stet build
    tmp/main --listen 127.0.0.1:7000

| Option | Default | |
|-|-|-|
| `--round 30s` | 60s | How long players have to prepare each round |
| `--residents 0` | 2 | How many crews the server runs itself, up to 5 |
| `--seed 7` | random | Gives the same crowds on every run |

## Playing
Connect with `nc 127.0.0.1 7000` or telnet. `help` lists the commands. A first round might go:

    join Lion
    crowd
    crate heavy
    aim west
    records
    queue 10 16 11 5
    ready

After each round everyone gets the street report. This is part of one:

    === 11:30pm, round 4 of 16 ===
    Ironwood plays "Power Cut Kiss" (lantern riddim, lovers, strength 7)
      ...an ANSWER to Duchess's "Too Bright fi Dem"!
    Duchess plays "Hard fi Crack" (almond riddim, dancehall, strength 6)
    Lion plays "Seed and Shell" (tamarind riddim, dub, strength 6)
    Who moved, and why:
      9 Duchess -> Ironwood: heard Duchess's "Too Bright fi Dem", then the answer
          Cedric, Everton, Fay and 6 more
                                      a
                                      aaaa          . cc  c.
                      b b         a a aaaa          cccc  ccc   .
                    bbbbbbb.b   a aaaaaaaaaaaa      cccccccccc  ..
    ____________________B>>____________<A>____________<<C_______________________
      1     4       8       12      16      20      24      28      32      36

A night has 16 rounds, in which every crew plays one record at once. Each dancer earns their crew a
dollar and a point a round, or two points in the last four, and the most points at dawn wins.
Dollars buy the `studio`'s exclusives, which are stronger than anything in a crate.

A stack carries 7 doors each way, or 12 ahead and 2 behind if it's aimed. A dancer scores each
record that reaches them, and goes to the best one. If none scores 4, they wander.

| | Score |
|-|-|
| The record's strength | 2 to 10 |
| It **answers** a record that they heard: a rival's weaker version of the riddim, last round | +6 |
| They love its style, or can't stand it | +4 or -4 |
| It's their favourite riddim | +2 |
| Each time that they've heard it tonight, from any crew | -4 |
| Every three doors between them and the stack | -1 |
| It's their own crew | +2 after one round, and 1 less for each round after that |

So open with a weak version to bait an answer that you can top, and save something for the end.

## What's proved
- A dancer counts only for a crew whose speakers reached where they stood, and remembers just what
  reached them. Music out of earshot changes nothing about them.
- A dancer goes to a record that scores highest for them, and wanders only if none scores enough.
- An answer's bonus goes to just those dancers who heard the original.
- Each earlier hearing makes a record less exciting, and hearing other records never does.
- Each dancer counts for at most one crew, and a crew is paid for just its own dancers.
- No exclusive belongs to two crews, and only its owner plays it. Before dawn a crew can buy one
  exactly when it's unsold and they can afford it, and they pay just its price.
- A round's report has a move for each dancer who changed crews and for nobody else, and each
  move's reason is true of that dancer.
- An order changes no crew but the one whose seat the sender holds, and `resume` takes a seat only
  with its key.

The rest is only tested. That includes the scores in the table, the wording of the reports and the
map, reading commands, who gets which seat, that queues and keys stay private, the clock, the
residents, and players who act at once or stop reading. It isn't proved that the server never
panics. A panic in a command would end that connection, and one in a timed round the server.

Connections aren't encrypted, so someone who can watch the network could take a crew's key.
