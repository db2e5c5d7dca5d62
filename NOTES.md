# Notes

## Rules that always hold
Who may see and do what:
- A visitor sees the rules of the game, and nothing else. A member sees other members' names, and only staff see email addresses.
- A private game is seen only by its host and its players. Any member can watch an open one.
- Only the host seats other people, orders the seats, opens the table, starts the game or deletes it. A member can take a free seat at an open table, and can leave any table before it starts.
- Staff and admins look after accounts, and have no special power over games. Disabling or enabling a member never changes a game, so their acceptances and their tables' settings outlast it.
- The limits on hosting never stop anyone from joining, starting, playing or finishing a game that's already set up, and never hold up the next round of a series.
- Nobody can take a name that reads like another member's, or like a computer's name, "You" or "A former member". A member keeps a name that an earlier release allowed, and nobody can copy that either.
  - Case, extra or unusual spaces and blank characters make no difference, and nor does the order of typing if the two are drawn the same. Letters that only look alike make different names.
  - If either name has a hidden character, which is a blank or any space but the ordinary one, they count as the same wherever their spaces are. If either mixes a right-to-left script with digits, signs or another script, they count as the same if they have the same letters and digits, in whatever order.
  - A name can't have a direction mark, or more than one unusual space for each gap between its words.
- No game starts, by hand or by itself, until every member who has a seat has accepted it, and nobody can accept for someone else.
  - The host, computers, and a member who takes a free seat count as having accepted. Anyone else, also at a rematch or at a table that was saved before members were asked, accepts the seat or declines it by leaving.
  - An acceptance covers every round of a series. It ends only when that member leaves or is unseated.
- A table starts by itself only if its own host asked for that, and never with fewer players than they chose. That counts as the host's starting it.
  - Only the host sets "Start by itself", to Off or to 2, 3 or 4 players, and only until the game starts. It's Off for a new table and a rematch.
  - The game starts as soon as at least that many seats are taken and every invitation is answered, whoever's change brings that about. The seats stay in the order that they have then, and the first turn's three days begin.
  - Computers count toward the number, and the host only if they have a seat. The host needn't be signed in, and can start by hand whatever the number is.

The game:
- A game has two to four players, and nobody has two seats.
- A game's title and board never change, and nor does the game that it's a rematch of, or whether it's a series. Once it has started, its seats and who may watch it never change, and it's never deleted.
- A finished game never changes, and has at most one rematch.
- A game's primes are those of its own board, apart from 1 + i if that's wild.
- Players claim only on their own turn, one prime at a time, and only for themselves.
- A prime and its quarter-turn rotations are claimed together, once in a single game or a round. A claim is never taken back.
- A point's listed factors multiply back to it, allowing for rotation. No button covers that equation, on screens from 320 pixels wide.
- A point belongs to whoever holds more of its prime factors than any other player does, counting repeats. A factor that nobody has claimed counts for nobody, and nobody owns 0, 1, i, −1 or −i.
- A tied point belongs to nobody and connects nothing.
- A player's score is the size of their largest connected region. Only sides connect, and corners don't.
- A single game ends when every prime is claimed, and a series when no round is left. Either ends at once when only one player is still in, and a round that's cut short counts as it stands.
- Nobody is made to resign unless they've kept the others waiting for three days, and then only by the host or a player who's still in. The host can even after resigning.
  - The three days count from when the turn began. Someone else's resigning doesn't restart them, and an outage counts toward them.
  - A player who resigns or is dropped is skipped, can't win, and leaves the whole of a series. Their primes stay theirs, for that game or round.

A series:
- It has one round for each seat, on the same board, with every prime free again. The first seat opens round 1, the second round 2, and so on. So nobody opens two, and if it ends with two or more players still in, each has opened one.
- A round's last claim begins the next round at once. The opener's three days begin then, even if they made that claim.
- A round isn't played if its opener has resigned before its first claim, and the other rounds keep their numbers.
- A round that has ended never changes, and a player's total is always the sum of their scores in the rounds.
- The total at the top of the page is always the one in the standings, also while looking back or trying out a claim.
- Of those who haven't resigned, the highest total wins. If totals are level, whichever of those players owned the most points wins, counting all of theirs on each round's last board. If that's level too, they share the win.

## Other rules that a player would notice
Setting up:
- A member's name has at most 30 characters, and a game's name 60.
- A board is a square or a disc around 0, or the square's upper right quarter. It reaches 4 to 9 steps from 0. The host can choose the house rule "1 + i stays wild", and then nobody can claim that prime.
- The host needn't play. Computer players move about a second after their turn comes, and play each round for its own sake, without regard to the totals.
- A host who searches for a member is offered eight at most, and first the one whose whole name they typed. Names with hidden characters come after the others.
- A start by hand is refused if the seats have changed since the host's screen was drawn. If it's refused for want of an acceptance, it names those who haven't accepted.
- "Leave the table" asks first, and "Decline" doesn't.
- A practice game is a single game against one computer, on the 11 × 11 square with 1 + i wild, and the member opens.
- A member can host 20 unfinished games at once. One who has reached the daily limit is refused a new table, practice game or rematch, and is told why. A game that ended exactly 24 hours ago no longer counts toward that.
- A rematch is on the same board, with the first player moved to the last seat. It's a series if the first game was, and open if that was. Whoever asks first is its host, and may change its seats. If its table is deleted, another can be asked for. Someone from the first game who has no seat at a private rematch is told that there is one if they ask, and nothing more.

Finding a game:
- No mail is sent about games, so players find their turns and invitations at the top of the first screen.
- The first screen lists other people's open games, twelve at a time. The tables that have a free seat and haven't started come first, from the one that was set up last. The rest follow, from the one that was active last.
- While a member is disabled, no game that they host is among the open games, and their unanswered invitations are off the first screen and out of its title's count. Their games' links still work, and those who have accepted a seat still have the game. Enabling them brings it all back.
- A table and its card tell everyone who may see them that it starts by itself, and whether that also waits for an acceptance.
- A series' table, invitation and cards say that it's a series, and once it has started, its card shows the round and the totals. It isn't among the finished games until it ends.

Playing:
- Nobody can pass, so those who move first may get one more prime than the last.
- A claim is refused if another was made, or a round began, since the player's screen was drawn.
- Players who are level on the best score share a single game's win.
- Anyone who may see a game can look back at the board after any claim of any round, and have its points explained. That shows who moved next, and not who had resigned by then.
- A series shows its round, and each player's score in every round and total so far, which includes the round that's being played. The top of the page has each player's score in the round that's shown, and their total beside it, each with its label. A single game shows no totals.
- The last round that was played is shown as it ended, until everyone still in has claimed in the new one, or the series ends.
- A finished series shows the last round that had a claim, and any round with no claim as not played. Its result gives the counts of points owned only if they put someone with the best total out of the win.
