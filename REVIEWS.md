# Reviews

## 2027-01-09, of 225f90a
A second review, which looked where the one below didn't. One new bug, and it isn't in the play or the scoring. No code has changed since the review below, so its two bugs stand.

### Bugs
**1. Invisible direction marks let a stranger copy a Hebrew name, or a name with a number in it, and be seated in that member's place.** The harm is that of bug 1 below. But these characters are already ignored when names are compared, so check this input apart from that one.
- Input: `Bo 21` and `שרה` are members. Strangers join as `Bo \u{200f}1\u{200f}2` and as `\u{5d4}\u{200e}\u{5e8}\u{200e}\u{5e9}`. Each has the member's digits or letters backwards, with marks that have them drawn in the member's order. At a private table, Ann types "Bo" in "Seat a member" and presses Enter, and then does so with "ש".
- Right: both names are refused, as `Bo \u{202e}12` is. NOTES.md says that nobody can take a name that reads like another's. Its exception is for letters that look alike, and these are the very same letters.
- Seen: both join. In Chromium, Ann is offered two rows that read "Bo 21". Each Enter seats the stranger, who can then read the private table, while the real member is refused it. With all four at one table, its seats read "Bo 21", "Bo 21", "שרה" and "שרה".

### For the owner to decide
Each of these was tried, and none breaks a written rule.
- **Disabling a member leaves their tables on everyone's first screen.** Bo opened 20 tables titled "SPAM", and was disabled. They still filled the first page of open games, and an admin was refused their deletion. Ann could take a seat, and was told "Waiting for Bo to start the game." Should a disabled host's tables be hidden?
- **A second tap on "Accept the seat" gives the seat up.** "Leave the table" takes that button's place, and asks nothing. On a phone, a second tap after 0.4 seconds was ignored, but one after 0.7 left the table. At a private table, only the host can undo that.
- **A tab that's open during an upgrade stays on the old page, with no notice.** Bo's tab from the last release still said "Waiting for Ann to start the game." after she had set it to 2 players. He took a seat, and the game began.
- **A name can end in "(you)".** With a rival named `Ann (you)`, both rows of Ann's scores read "Ann (you)".
- **In forced colors, as in Windows' high contrast, a claimed prime looks like a free one.** Ties and largest regions aren't marked either. This was in Chromium's emulation. In any colors, a claimed prime lacks the seat's mark that other owned points have.
- **Right-to-left names jumble "How round 1 ended".** Two such names in a row swap places, and their scores move to the other side of them. The scores at the top are right.
- **"Older games" goes to the top of the first screen,** which looks unchanged. With twelve open games, the older ones were 1,500 pixels down.

### What was tried, and held
- Accounts, in Chromium: joining with a taken or invited address, inviting again, and changing a password. Also being disabled during a private game, signing in there as the same member or another, and Back or a second tab after signing out.
- Adding a second admin by ADMIN_EMAIL, and giving it a member's address, which grants nothing.
- A mail relay that was down across a crash, and that then refused, deferred or stalled on some addresses. The other codes arrived within three seconds.
- An upgrade from a8cfa7b to a real release, with a series half played, a rematch, an open table and computers in mid-game. Nothing was lost. Going back was refused with the reason, and so was a log that was cut short, changed or missing, and a second server on the same data.
- On the page: a 75-second outage with changes unsaved, a frozen tab, eleven tabs at once, and a clock four days fast. Also double clicks at a table, dragging a seat as someone comes or goes, claiming by keyboard, and jumping between two games while looking back or being asked to confirm a resignation.
- The four examples on /rules, dark mode, and a phone on its side.
- 5,000 members. A search took at most 12 ms, and the staff's list loaded in under two seconds.

Not tried: `stet deploy docker`, out/backup, and the verifying in `stet release --verify`. They need extra tools that weren't installed.

## 2027-01-09, of afb378f
Two bugs, and neither is in the play or the scoring.

### Bugs
**1. A stranger can take a name that looks exactly like a member's, and be seated in their place.**
- Input: Ann Lee is a member. Others join as `Ann L\u{200a}ee` (a hair space), `Ann Lee\u{2800}` (a blank Braille cell) and `Ann Lee\u{fffc}` (an object replacement character). A host then types "Ann" in "Seat a member" at a private table, and presses Enter.
- Right: each is refused with "Someone already has that name.", as `Ann Lee\u{200b}` is. NOTES.md says that nobody can take a name that reads like another's, and that extra spaces and invisible characters make no difference. Its exception is for letters that look alike, and these have the very same letters.
- Seen: all three join. In Chromium, the host is offered four rows that all read "Ann Lee". The one with the hair space is first, so Enter seats that stranger, who can then read the private table. The real Ann Lee is first only if her whole name is typed.
- `You\u{2800}` and `Gauss\u{2800}` are accepted too, though NOTES.md keeps those names from members. So is `\u{2800}` alone, a name with nothing to see.

**2. On a narrow phone, the Claim button covers part of a prime's factors.** This is minor.
- Input: on your turn, on the 19 × 19 square, choose −9 − 4i on a screen 320 pixels wide.
- Right: "−9 − 4i = −1 × (9 + 4i)" can be read in full. SPEC.md says that a point's listed factors multiply back to it, and README.md has screens from 320 pixels wide.
- Seen: the button is drawn over the end, so it reads "−9 − 4i = −1 × (9 +". At 340 pixels, the equation of −3 − 2i just fits.

### For the owner to decide
Each of these was tried. README.md names the first four under Limits.
- **A game can start, and be lost, while a player is away.** Ann set her series to start at 3 players, and left. It started ten days later, when an invitation was declined. Three days after that, Bo dropped her from the whole series. No mail is sent about games. Should a start send one?
- **One unanswered invitation holds up a table that has enough players.** That same table had three willing players for all ten days. This is the open question in NOTES.md.
- **An outage uses up a turn.** The server was down for 73 hours from the start of Ann's turn, and Bo dropped her as soon as it was back. Should she get some time first?
- **Letters that look alike make different names.** `\u{410}nn Lee`, with a Cyrillic А, joins beside Ann Lee, and a search for "Lee" offers both. A host has nothing else to tell them apart by, so this remains once bug 1 is mended.
- **A member can't stop unwanted invitations.** One stranger seated Ann at 20 tables, and at all 20 again once she had declined. Invitations go at the top of her first screen, under titles that the stranger chose. Only staff can end that, by disabling the stranger.

### What was tried, and held
- 108 random games and series on the built server, three on each of the 36 boards, with two to four players. They had 2,907 claims, with rotations, resignations, repeats, claims out of turn and crashes. The saved claims agreed with a model that was written apart, in Python. So did the colors, scores, totals, winners and earlier boards in Chromium.
- Races for the last seats of a table that starts by itself, to resign, and to ask for a rematch.
- A visitor and an admin at a private game, a request sent twice, numbers out of range, odd titles, ids and page cursors, and inviting or withdrawing an account that's in use.
- On the page: a double press, a slow search, setting "Start by itself" while offline, being unseated and seated again, looking back as a series ends, and going to its rematch and back. With a title of 60 characters and names of 30, all eight numbers at the top are in view on both of the ticket's screens.
- 120 series among computers at once, on the largest board. Setting up a table took at most 15 ms meanwhile, and a first screen of 44 cards loaded in a quarter of a second.
