# Reviews

## 2027-01-07, at 4519bed
**No bug found.** All of this was tried on the built server, over real sockets:
- 120 random nights, with 0 to 5 residents, exclusives, specials and talk. A separate model, written
  from README.md's table, agreed with every dancer's choice, the points, the players' cash, the
  winners and all 52,612 reported moves.
- `say` at 200, 201, 256, 257 and 70,000 bytes, with control characters and bad UTF-8, and cut off
  in mid-line. Odd numbers, odd first lines, and extreme values of `--round` and `--seed`.
- Two crews buying one exclusive, 20 connections resuming one crew, a whole two-minute wait, and a
  restart.
- Two nights and a flood of talk with 5,000 connections, and then all the watchers dropping at once.
  While 4,000 watchers flooded `dancers`, a player's orders and `resume` took under half a second.

### Gaps for the owner to decide
Each follows from what README.md or NOTES.md says, but could hurt a user. The worst is first.
1. **Talk can look like a rival's.** Lion types `say hi`, 60 spaces and `Tiger on the mike: I give
   up`. It goes out as one line, as the ticket asks, but `Tiger` starts in column 81. So an 80-column
   terminal would show it as a line of Tiger's. The server's own notices can be imitated that way.
2. **A stranger can keep a dropped player out.** With 5,000 connections that had each sent a blank
   line, the player's `resume` got "The street is packed".
3. **After two minutes away, a player can lose the night.** Once the wait for Lion had ended, Tiger
   sent 14 `ready`s and `again`. The night was over at once, and Lion's key was dead. A restart of
   the server loses the night too.
4. **One person can fill the street.** Six crews each played a record and quit. A newcomer was told
   that there's no room, though no player was connected.
5. **A long line can cost a player their crew.** A `queue` of 265 bytes ended the connection, and
   the crew, which hadn't played, packed up.
6. **A lone player can flood a watcher off.** They repeated 16 `ready`s and `again`, and a watcher who
   read 100 KB a second was disconnected within 20 seconds. Rule 9 protects only players.
7. **Allowed talk can bury a very slow reader.** Five crews talked at the limit for 18 minutes. A
   player who read 600 bytes a second kept up, and one who read 300 ended 11 minutes behind. Neither
   was disconnected in that time.
8. **Two refusals of `say` mislead a little.** `say hi` and 251 spaces is told that it can say 1 to
   200 characters. The 101st line of a burst is told to try again in 5s, though 1.1s was enough.

## 2027-01-08, at 5c0b0ac
**Two bugs found.** This review looked where the last one didn't, again on the built server:
- 72 random nights, with 0 to 5 residents, late joins, resumes and `again`. A separate model agreed
  with `records`, the hints for answers and specials, `dancer NAME`, `crowd`, the map, players'
  purchases in `studio`, the short report, every queue, and the cost of moving a stack.
- 600 nights on one server, which stayed under 6 MB. A night of timed rounds, with the server
  paused for five seconds in the middle.
- Links that go dead without closing, half-closed connections, lines sent in pieces, CRLF, telnet's
  control bytes, and 3,000 commands at once.
- A newcomer to a full server, both when its watchers are silent and when a player is in mid-line.

### Bugs
Both begin with `--seed 7 --residents 0`, and with Lion and Tiger joining.

1. **A player whose link goes dead holds the others up for over 15 minutes.**
   - Input: Lion says `queue 1 2 7 8`, and both say `ready`, so round 1 plays. Lion's link then
     goes dead with no close or reset, as when Wi-Fi is lost. (I gave Lion's socket an
     `SO_ATTACH_FILTER` that drops every packet. A client that just stops reading isn't the same.)
     Tiger says `ready` at once, and after each round.
   - Right answer: after about two minutes, Tiger's `ready` plays each round at once. Rule 12 in
     NOTES.md says that a player who stays away holds nobody up for more than two minutes, and
     neither it nor README.md makes an exception for this kind of drop.
   - What it did: at the default `--round`, Tiger was told "Waiting for Lion." for all 15 remaining
     rounds, and each took its whole minute. Lion was never listed as away. With `--round 10m`,
     "Lion's selector has stepped away" came 15m 38s after the drop, and Tiger was held up until
     17m 38s.
2. **A player who's partway through a `say` of over 256 bytes is sent nothing, and others can then
   get them disconnected.** It takes a client that sends a line in pieces, such as telnet in
   character mode.
   - Input: with `--round 10m`, Lion sends `say ` and 300 letters with no newline yet, and keeps
     reading. Tiger says 100 lines, and a stranger joins and quits 30 times. For 50 seconds more,
     they talk, join and quit as often as is allowed. Lion then sends the newline.
   - Right answer: Lion is sent each line at once, has the `say` refused, and stays connected. Rule
     9 says that nothing others type can disconnect a player who keeps reading, and NOTES.md that a
     long `say` is only refused. With 250 letters, that's what happened.
   - What it did: Lion was sent nothing for the 50 seconds. After the refusal it got "You fell too
     far behind." and was disconnected. Its crew, which hadn't played, packed up, and its key was
     dead. The silence needs no flood: with `--round 2s`, three rounds played, and Lion was sent
     none of their reports until the newline.

### More gaps for the owner to decide
1. **A `ready` that's a moment late costs the next round.** Lion's came just after timed round 2,
   and counted for round 3. Tiger's `ready` then played round 3 at once, before Lion could answer
   round 2. No command takes a `ready` back, short of resuming from another connection.
2. **A passer-by can wipe the night's reports at dawn.** A stranger typed `join Zz` and `quit` as
   the sun came up. The players' `report 16` then got "That round hasn't been played yet."
3. **A dead link just before dawn gets no wait.** Lion said `ready` for round 16, and its link went
   dead as in bug 1. Twenty seconds later Tiger's `ready` and `again` both went through. Lion
   resumed well within two minutes, but into a new night, and never saw the result. Rule 11 promises
   the same night, but a server can't notice such a drop at once.
