# Notes

## Open questions
- **Should 1 + i be claimable?** It divides half of the board. By the spec's rules, whoever opens takes it and wins: with perfect play by two on the 11 × 11 square, 15 to 1. If nobody may claim it, that's 5 to 3. The spec's rules are the default, and a host can choose the house rule "1 + i stays wild". The owner may want that as the default.
- **Should level scores be settled?** Here, players who are level on the best score share the win.
- **Should an acceptance end when its member is disabled?** Here it lasts until they leave or are unseated. So a game can start with someone who accepted and then lost their sign-in, and the others wait three days to drop them.

## Rules that always hold
Who may see and do what:
- A visitor sees the rules of the game, and nothing else.
- A member sees other members' names, and nobody can take one that reads like another's. Case, extra spaces and invisible characters make no difference to that, but letters that only look alike make different names. Only staff see email addresses.
- A private game is seen only by its host and its players. Any member can watch an open one.
- Only the host seats other people, orders the seats, opens the table, starts the game or deletes it. A member can take a free seat at an open table, and can leave any table before it starts.
- No game starts with a member who hasn't accepted their seat, and nobody can accept for someone else. The host, computers, and a member who takes a free seat count as having accepted.
- An acceptance lasts while seats are reordered and others come and go. It ends when that member leaves or is unseated.
- The daily limit never stops anyone from joining, starting, playing or finishing a game that's already set up.
- Staff and admins look after accounts, and have no special power over games.

The game:
- A game has two to four players, and nobody has two seats.
- Once a game has started, its board, its seats and who may watch it never change, and it's never deleted.
- A game's primes are those of its own board, apart from 1 + i if that's wild.
- Players claim only on their own turn, one prime at a time, and only for themselves.
- A prime and its quarter-turn rotations are claimed together, once. A claim is never taken back.
- A point's listed factors multiply back to it, allowing for rotation.
- A point belongs to whoever holds more of its prime factors than any other player does, counting repeats. A factor that nobody has claimed counts for nobody.
- Nobody owns 0, 1, i, −1 or −i.
- A tied point belongs to nobody and connects nothing.
- A player's score is the size of their largest connected region. Only sides connect, and corners don't.
- A game ends when every prime is claimed, or when all but one player have resigned.
- Nobody is made to resign, unless they've kept the others waiting for three days. That's counted from when their turn began, and someone else's resigning doesn't restart it. An outage counts toward it.
- A finished game never changes, and has at most one rematch.
- A game's title never changes, and nor does the game that it's a rematch of.

## Other rules that a player would notice
- A name has at most 30 characters, and a game's name 60. Nobody can take a computer's name, "You" or "A former member".
- A host who searches for a member is offered eight at most, and first the one whose whole name they typed.
- A member who is seated by someone else, by hand or at a rematch, accepts the seat or declines it by leaving. A start is refused until all have accepted, and the refusal names those who haven't.
- At a table that was saved before members were asked, only the host and computers have accepted. A game that had started by then goes on.
- No mail is sent about games, so players find their turns and invitations at the top of the first screen.
- The first screen lists other people's open games, twelve at a time. The tables that have a free seat and haven't started come first, from the one that was set up last. The rest follow, from the one that was active last.
- A board is a square or a disc around 0, or the square's upper right quarter. It reaches 4 to 9 steps from 0.
- Turns go round the seats in order, and nobody can pass. So the first seats may get one more prime than the last.
- A claim is refused if another was made since the player's screen was drawn, and a start is refused if the seats have changed.
- A player who resigns is skipped and can't win. Their primes stay theirs.
- Looking back at an earlier board shows who moved next, and not who had resigned by then.
- After three days without a move, the host or any other player who's still in the game can resign the one whose turn it is. The host can even after resigning.
- The host needn't play, and can seat computer players, which move about a second after their turn comes.
- A practice game is against one computer, on the 11 × 11 square with 1 + i wild, and the member opens.
- A member can host 20 unfinished games at once.
- A member who hosted 100 or more games that ended in the last 24 hours is refused a new table, practice game or rematch, and is told why. A game that ended exactly 24 hours ago no longer counts.
- A rematch is on the same board, with the first player moved to the last seat. Whoever asks first is its host, and may change its seats. It's open if the first game was. If its table is deleted, another can be asked for. Someone from the first game who has no seat at a private rematch is told that there is one if they ask, and nothing more.
