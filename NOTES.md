# Notes

## Open questions
There are none.

## Rules that always hold
Who may see and do what:
- A visitor sees the rules of the game, and nothing else.
- A member sees other members' names, and only staff see email addresses.
- Nobody can take a name that reads like another member's, or like a reserved one. Case, extra or unusual spaces and blank characters make no difference to that, and nor does the order of typing if the two are drawn the same, but letters that only look alike make different names.
- A private game is seen only by its host and its players. Any member can watch an open one.
- Only the host seats other people, orders the seats, opens the table, starts the game or deletes it. A member can take a free seat at an open table, and can leave any table before it starts.
- Only the host sets "Start by itself", and only until the game starts. It's Off for a new table and a rematch.
- A table starts by itself only if its own host asked for that, and never with fewer players than they chose. That counts as the host's starting it.
- No game starts with a member who hasn't accepted their seat, even by itself, and nobody can accept for someone else. The host, computers, and a member who takes a free seat count as having accepted.
- An acceptance covers every round of a series. It lasts while seats are reordered and others come and go, and outlasts its member being disabled. It ends when that member leaves or is unseated.
- The daily limit never stops anyone from joining, starting, playing or finishing a game that's already set up. Neither limit on hosting holds up the next round of a series.
- Staff and admins look after accounts, and have no special power over games. Disabling or enabling a member never changes a game.

The game:
- A game has two to four players, and nobody has two seats.
- Once a game has started, its board, its seats and who may watch it never change, and it's never deleted.
- A game's primes are those of its own board, apart from 1 + i if that's wild.
- Players claim only on their own turn, one prime at a time, and only for themselves.
- A prime and its quarter-turn rotations are claimed together, once in a single game or a round. A claim is never taken back.
- A point's listed factors multiply back to it, allowing for rotation.
- No button covers a point's equation, on screens from 320 pixels wide.
- A point belongs to whoever holds more of its prime factors than any other player does, counting repeats. A factor that nobody has claimed counts for nobody.
- Nobody owns 0, 1, i, −1 or −i.
- A tied point belongs to nobody and connects nothing.
- A player's score is the size of their largest connected region. Only sides connect, and corners don't.
- A single game ends when every prime is claimed, or when all but one player have resigned.
- Nobody is made to resign, unless they've kept the others waiting for three days. That's counted from when their turn began, and someone else's resigning doesn't restart it. An outage counts toward it.
- A finished game never changes, and has at most one rematch.
- A game's title never changes, and nor does the game that it's a rematch of, or whether it's a series.

A series:
- It has one round for each seat. The first seat opens round 1, the second round 2, and so on. Each round is on the same board, with every prime free again.
- Nobody opens two rounds, and if it ends with two or more players still in, each has opened one.
- A round's last claim begins the next round at once. The opener's three days begin then, even if they made that claim.
- A player who resigns or is dropped leaves the whole series. A round isn't played if its opener has resigned before its first claim, and the other rounds keep their numbers.
- It ends when no round is left, or at once when only one player is. A round that's cut short counts as it stands.
- A round that has ended never changes, and a player's total is always the sum of their scores in the rounds.
- The total at the top of the page is always the one in the standings, also while looking back or trying out a claim.
- Of those who haven't resigned, the highest total wins. If totals are level, whichever of those players owned the most points wins, counting all of theirs on each round's last board. If that's level too, they share the win.

## Other rules that a player would notice
- A name has at most 30 characters, and a game's name 60. Nobody can take a computer's name, "You" or "A former member".
- If either of two names has a hidden character, which is a blank or any space but the ordinary one, they count as the same wherever their spaces are. A name may have one unusual space for each gap between its words, and no more.
- A name can't have a direction mark. One that mixes a right-to-left script with digits, signs or another script counts as the same as any name with its letters and digits, in whatever order.
- A member keeps a name that an earlier release allowed, and nobody can take one that reads like it.
- A host who searches for a member is offered eight at most, and first the one whose whole name they typed. Names with hidden characters come after the others.
- A member who is seated by someone else, by hand or at a rematch, accepts the seat or declines it by leaving. A start is refused until all have accepted, and the refusal names those who haven't.
- "Leave the table" asks first. "Decline" doesn't.
- "Start by itself" is Off, or 2, 3 or 4 players. The game starts as soon as at least that many seats are taken and all have accepted, with the seats in the order that they have then. The first turn's three days begin then.
- It waits for every invitation to be answered, even if there are enough players without that member, since the host gave that seat.
- So choosing a number that the table already has can start it, and so can accepting the last invitation, declining it, or unseating that member.
- Computers count toward that number, and the host only if they have a seat. The host needn't be signed in, and the setting outlasts their being disabled. They can still start by hand, whatever it is.
- A table and its card tell everyone who may see them that it starts by itself, and whether that also waits for an acceptance. It's Off for every table that was saved before there was such a setting.
- At a table that was saved before members were asked, only the host and computers have accepted. A game that had started by then goes on.
- No mail is sent about games, so players find their turns and invitations at the top of the first screen.
- The first screen lists other people's open games, twelve at a time. The tables that have a free seat and haven't started come first, from the one that was set up last. The rest follow, from the one that was active last.
- While a member is disabled, no game that they host is among the open games, and their unanswered invitations are off the first screen and out of its title's count. Links still work, those who have accepted a seat still have the game, and started games go on. Enabling them brings it all back.
- A board is a square or a disc around 0, or the square's upper right quarter. It reaches 4 to 9 steps from 0.
- 1 + i can be claimed, unless the host chooses the house rule "1 + i stays wild".
- A host chooses "Series" or "Single game" along with the board, and "Series" is the default. Practice games, and all that were saved before there were series, are single games.
- A series is one game in every list and toward both limits on hosting, and isn't finished until it ends. Its table, invitation and cards say that it's a series.
- Turns go round the seats in order from the opener, and nobody can pass. So those who move first may get one more prime than the last.
- Players who are level on the best score share a single game's win.
- A series shows its round, and each player's score in every round and total so far, which includes the round that's being played. The top of the page has each player's score in the round that's shown, and their total beside it, each with its label. A single game shows no totals. A series' card shows the round and the totals.
- The last round that was played is shown as it ended, until everyone still in has claimed in the new one, or the series ends.
- A finished series shows the last round that had a claim, and any round with no claim as not played. Its result gives the counts of points owned only if they put someone with the best total out of the win.
- A computer plays each round for its own sake, without regard to the totals.
- A claim is refused if another was made or a round began since the player's screen was drawn, and a start is refused if the seats have changed.
- A player who resigns is skipped and can't win. Their primes stay theirs, for that game or round.
- Anyone who may see a game can look back at the board after any claim of any round, and have its points explained. That shows who moved next, and not who had resigned by then.
- After three days without a move, the host or any other player who's still in the game can resign the one whose turn it is. The host can even after resigning.
- The host needn't play, and can seat computer players, which move about a second after their turn comes.
- A practice game is against one computer, on the 11 × 11 square with 1 + i wild, and the member opens.
- A member can host 20 unfinished games at once.
- A member who hosted 100 or more games that ended in the last 24 hours is refused a new table, practice game or rematch, and is told why. A game that ended exactly 24 hours ago no longer counts.
- A rematch is on the same board, with the first player moved to the last seat. It's a series if the first game was. Whoever asks first is its host, and may change its seats. It's open if the first game was. If its table is deleted, another can be asked for. Someone from the first game who has no seat at a private rematch is told that there is one if they ask, and nothing more.
