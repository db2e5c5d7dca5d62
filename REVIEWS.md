# Reviews

## 2027-01-09, of afb378f
Two bugs, and neither is in the play or the scoring.

### Bugs
**1. A stranger can take a name that looks exactly like a member's, and be seated in their place.**
- Input: Ann Lee is a member. Others join as `Ann L\u{200a}ee` (a hair space), `Ann Lee\u{2800}` (a blank Braille cell) and `Ann Lee\u{fffc}` (an object replacement character). A host then types "Ann" in "Seat a member" at a private table, and presses Enter.
- Right: each is refused with "Someone already has that name.", as `Ann Lee\u{200b}` is. NOTES.md says that nobody can take a name that reads like another's, and that extra spaces and invisible characters make no difference. Its exception is for letters that look alike, and these have the very same letters.
- Seen: all three join. In Chromium, the host is offered four rows that all read "Ann Lee". The one with the hair space is first, so Enter seats that stranger, who can then read the private table. The real Ann Lee is first only if her whole name is typed.
- `You\u{2800}` and `Gauss\u{2800}` are accepted too, though NOTES.md keeps those names from members. So is `\u{2800}` alone, a name with nothing to see.

**2. On a narrow phone, the Claim button covers part of a prime's factors.** This is minor.
- Input: on your turn, on the 19 × 19 square, choose −9 − 4i on a screen 320 pixels wide.
- Right: "−9 − 4i = −1 × (9 + 4i)" can be read in full. SPEC.md says that a point's listed factors multiply back to it, and README.md has screens from 320 pixels wide.
- Seen: the button is drawn over the end, so it reads "−9 − 4i = −1 × (9 +". At 340 pixels, the equation of −3 − 2i just fits.

### For the owner to decide
Each of these was tried. README.md names the first four under Limits.
- **A game can start, and be lost, while a player is away.** Ann set her series to start at 3 players, and left. It started ten days later, when an invitation was declined. Three days after that, Bo dropped her from the whole series. No mail is sent about games. Should a start send one?
- **One unanswered invitation holds up a table that has enough players.** That same table had three willing players for all ten days. This is the open question in NOTES.md.
- **An outage uses up a turn.** The server was down for 73 hours from the start of Ann's turn, and Bo dropped her as soon as it was back. Should she get some time first?
- **Letters that look alike make different names.** `\u{410}nn Lee`, with a Cyrillic А, joins beside Ann Lee, and a search for "Lee" offers both. A host has nothing else to tell them apart by, so this remains once bug 1 is mended.
- **A member can't stop unwanted invitations.** One stranger seated Ann at 20 tables, and at all 20 again once she had declined. Invitations go at the top of her first screen, under titles that the stranger chose. Only staff can end that, by disabling the stranger.

### What was tried, and held
- 108 random games and series on the built server, three on each of the 36 boards, with two to four players. They had 2,907 claims, with rotations, resignations, repeats, claims out of turn and crashes. The saved claims agreed with a model that was written apart, in Python. So did the colors, scores, totals, winners and earlier boards in Chromium.
- Races for the last seats of a table that starts by itself, to resign, and to ask for a rematch.
- A visitor and an admin at a private game, a request sent twice, numbers out of range, odd titles, ids and page cursors, and inviting or withdrawing an account that's in use.
- On the page: a double press, a slow search, setting "Start by itself" while offline, being unseated and seated again, looking back as a series ends, and going to its rematch and back. With a title of 60 characters and names of 30, all eight numbers at the top are in view on both of the ticket's screens.
- 120 series among computers at once, on the largest board. Setting up a table took at most 15 ms meanwhile, and a first screen of 44 cards loaded in a quarter of a second.
