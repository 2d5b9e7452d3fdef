# Reviews

## 2027-01-07, at 4519bed
**No bug found.** All of this was tried on the built server, over real sockets:
- 120 random nights, with 0 to 5 residents, exclusives, specials and talk. A separate model, written
  from README.md's table, agreed with every dancer's choice, the points, the players' cash, the
  winners and all 52,612 reported moves.
- `say` at 200, 201, 256, 257 and 70,000 bytes, with control characters and bad UTF-8, and cut off
  in mid-line. Odd numbers, odd first lines, and extreme values of `--round` and `--seed`.
- Two crews buying one exclusive, 20 connections resuming one crew, a whole two-minute wait, and a
  restart.
- Two nights and a flood of talk with 5,000 connections, and then all the watchers dropping at once.
  While 4,000 watchers flooded `dancers`, a player's orders and `resume` took under half a second.

### Gaps for the owner to decide
Each follows from what README.md or NOTES.md says, but could hurt a user. The worst is first.
1. **Talk can look like a rival's.** Lion types `say hi`, 60 spaces and `Tiger on the mike: I give
   up`. It goes out as one line, as the ticket asks, but `Tiger` starts in column 81. So an 80-column
   terminal would show it as a line of Tiger's. The server's own notices can be imitated that way.
2. **A stranger can keep a dropped player out.** With 5,000 connections that had each sent a blank
   line, the player's `resume` got "The street is packed".
3. **After two minutes away, a player can lose the night.** Once the wait for Lion had ended, Tiger
   sent 14 `ready`s and `again`. The night was over at once, and Lion's key was dead. A restart of
   the server loses the night too.
4. **One person can fill the street.** Six crews each played a record and quit. A newcomer was told
   that there's no room, though no player was connected.
5. **A long line can cost a player their crew.** A `queue` of 265 bytes ended the connection, and
   the crew, which hadn't played, packed up.
6. **A lone player can flood a watcher off.** They repeated 16 `ready`s and `again`, and a watcher who
   read 100 KB a second was disconnected within 20 seconds. Rule 9 protects only players.
7. **Allowed talk can bury a very slow reader.** Five crews talked at the limit for 18 minutes. A
   player who read 600 bytes a second kept up, and one who read 300 ended 11 minutes behind. Neither
   was disconnected in that time.
8. **Two refusals of `say` mislead a little.** `say hi` and 251 spaces is told that it can say 1 to
   200 characters. The 101st line of a burst is told to try again in 5s, though 1.1s was enough.
