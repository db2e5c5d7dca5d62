# Land of Complex Primes

This is a territory game that two to four players play in their browsers. Its board is a patch of the Gaussian integers, which are complex numbers with whole-number parts, such as 3 + 2i. Those break into primes of their own. The players take turns claiming primes, every other point goes to whoever holds the most of its prime factors, and the largest connected region wins.

Whoever opens has a great advantage, so a game is a series unless its host chooses a single game. A series has a round for each seat, everyone opens once, and the scores are added up.

A host chooses a board, and invites members, seats computer players, or opens the table to anyone. They start the game by hand, or have it start by itself once it has enough players. The board follows the game live. It explains any point's ownership, previews a claim before it's made, and can look back at each earlier turn of any round. The page /rules teaches the game, and NOTES.md has the rules that always hold, and the finer points.

## Your first game
The program is a web page and its server, both written in Stet. To start it, run this in the project's folder:

    stet run --watch

1. Wait until it prints `Open http://127.0.0.1:8081`, and open that address.
2. Choose "Create an account". Enter `ann@example.com`, the name `Ann` and the password `a-password`, and choose "Join".
3. No mail is sent from your own machine. The server prints it instead, like this, but with another code:

       mail: not sent, to "ann@example.com": "Your code to join"
       mail:   smai-fbmc-vzen

   Enter your code under "Code", and choose "Join" again.
4. Under "Practice", choose Fermat, who is the easiest computer. The game starts, and says "Your turn".
5. Under "11 primes left", choose 2 + i. The board shows what that prime would win you.
6. Choose "Claim 2 + i". The prime, its rotations and its multiples take your color. Fermat answers a second later, and it's your turn again, with 9 primes left.

Ctrl-C stops the server. Your account and your game are kept in the folder data/.

## Working on it
The tests need Node 22.15 or later, Chromium and Python 3.

    stet prove          # proves the claims
    stet test --scripts # runs the tests
    stet accept         # records the stored types, after they change
    stet release        # writes a release of the server, with the page in it, to out/

The largest series takes a minute and a half, so it isn't among the tests. This plays it:

    stet build && PROGRAM=$PWD/tmp/main PORT=8090 URL=http://127.0.0.1:8090 slow/largest_series.py

## What's proved
A proof covers every input, where a test only tries some. The proofs trust the store to save what it's given, and the sign-in to say who is asking. They don't rule out a request that panics, which saves nothing, or one that never ends.

Every change that the server can make keeps these rules (src/state.stet and src/rules.stet). They say nothing about what another release saved.
- Only the player whose turn it is can claim, and only the server claims for a computer. A claim is never taken back.
- Only the primes of a game's own board can be claimed, each once in a single game or a round, together with its rotations.
- Only the host seats other people, orders the seats, opens a table to everyone or deletes it.
- Only the host sets a table to start by itself, and only until it starts. A new table or a rematch is set to Off.
- A game starts only when its host starts it, or by itself with at least as many players as the host chose. A table that's set to start by itself does so as soon as it has that many and all have accepted.
- No game starts until each member in it, apart from its host, has accepted their seat. Nobody can accept for someone else, and an acceptance is kept for as long as its member has the seat.
- There's a daily limit on hosting. A member can't set up a game if 100 or more that they hosted ended in the last 24 hours. Counting those is only tested.
- A game's board and title never change, and nor does the game that it's a rematch of, or whether it's a series.
- Once a game has started, its seats and who may watch it never change, and it's never deleted.
- Nobody is made to resign until their turn has lasted three days by the server's clock, and then only by the host or a player who's still in. Nothing restarts or shortens a turn's time, and a round's opener has three days afresh.
- A round of a series begins just when the one before it ends, with every prime free. A round is skipped only if its opener has resigned.
- The first seat opens round 1, the second round 2, and so on. So nobody opens two, and if a series ends with two or more players still in, each has opened one.
- A finished game never changes, and nor do the claims of a round that has ended.
- Only staff can set someone else's name.
- Disabling or enabling a member changes no game.

The server accepts these requests (src/acceptance.stet), and the limits on hosting never hold them up.
- A claim of a free prime, made in turn from a screen that's up to date, is accepted, and that prime is the one that's saved. A claim from a screen that's a round behind is refused.
- A player can resign, drop an idle player, take a free seat at an open table, accept a seat, or leave a table. A host can start a game that has two or more players, once all have accepted.
- A host can change "Start by itself" until the game starts, and what they chose is what's saved.

The game's arithmetic (share/) keeps these rules. The page works out the colors, scores and winners with that code. That it does so for the right board and round, and shows the answers correctly, is only tested.
- A board has just the points of its shape. It offers each of its primes once, apart from a wild 1 + i.
- Every point but 0 has a list of factors, which are prime and multiply back to it, allowing for rotation. That same list decides its owner.
- A point belongs to the one player who has claimed more of its factors than any other has, counting repeats, and otherwise to nobody.
- A score is the size of the player's largest connected region. A region has only that player's points, so a tied point connects nothing.
- Turns go round the seats from the opener, skipping only those who have resigned. Nobody moves twice in a row within a round.
- A single game ends when every prime is claimed, and a series when no round is left. Either also ends when fewer than two players are still in, and in no other way.
- A single game's winners are the players with the best score, among those who haven't resigned.
- A player's total in a series is the sum of their scores in its rounds. Picking out each round's claims to score is only tested.
- A series is won by the best total among those who haven't resigned, and then by the most points owned. Players who are level on both share the win.

A private game is kept private in these ways.
- A member can read a private game only if they host it or have a seat at it, even one that they haven't accepted. The server also reads games to keep its lists and to move for computers. That those give nothing away is only tested.
- A stranger who asks for a private game, or tries to change it, gets the refusal that they'd get if it weren't there (src/privacy.stet). For the search for members to seat, that's only tested. Nothing is proved about how long a refusal takes.

## What's checked at run time
A change that would break one of these saves nothing.
- A game has at most four players, and at least two once it has started. Nobody has two seats.
- A series has no more rounds than seats.
- An acceptance ends when its member leaves or is unseated.
- Nobody takes a name that reads like another member's. Which names read alike is only tested, and Limits has what gets through.
- A game has at most one rematch.

## What's only tested
**The game and the computers**
- Every factor of a board's points is among the primes that it offers. That's tried for every point of every board.
- Whole series go as they do in a plain model, in src/series_model.tests.
- A computer always finds a move, and each beats the level below it.

**Hosting and seating**
- A member can host 20 unfinished games and no more, and one who is under the daily limit gets a new game. A series counts as one game toward both limits, and in the lists.
- A rematch and a practice game are set up as NOTES.md says.
- A table that starts by itself keeps the order of its seats, whoever's change starts it. Random changes to a table are compared with a plain model, in src/auto_start_model.tests.
- The server accepts the other fair requests, words its refusals well, and copes with races, lost replies, crashes and restarts.

**Names, accounts and privacy**
- A host finds a member by their name, and nobody takes a reserved name, such as a computer's.
- No blank, unusual space or direction mark disguises a name. src/naming.tests tries each blank at every place in a name, and compares short names with a model of how right-to-left text is drawn.
- People can join, sign in and reset a password, and staff can look after their accounts. That code came with Stet's starter. The search for requests that break a rule never gets to set a password, since that takes a mailed code.
- A visitor is refused, and no list or other reply gives away a private game, its moves, or an email address.

**The page**
- A game reaches the page, which draws the right colors, scores, standings, results, earlier rounds, previews, explanations, invitations and lists.
- The totals at the top of the page are the ones in the standings. The page works them out once, and draws both from that.
- The open games come in the right order and pages, and the first screen leaves out a disabled host's open games and unanswered invitations. Random games are compared with a plain model, in src/disabled_host_model.tests.
- A guest who has accepted or taken a seat is asked before they give it up.
- The longest names fit on screens from 320 pixels wide. On the largest board, each point's written equation multiplies back to it, and no button covers it.

**Data from earlier releases**

Each of these folders has the data that an earlier release saved, and a script starts today's server on it.
- In test/before_invitations/, members weren't yet asked to accept a seat. A table from then waits for its guests to accept, and a game that had started goes on.
- In test/before_series/, there were no series. Those games go on as single games.
- In test/before_auto_start/, no table could start by itself. A table from then waits for its host.
- In test/before_name_checks/, a name could be disguised. Members who have such names play on, and a host who was already disabled is left out of the lists.

## Limits
- A resignation makes the rounds of a series unequal. The rounds after it are shared among fewer players, so some who are still in may have opened against more rivals than others did.
- A table that's set to start by itself waits for every invitation to be answered, even if it has enough players without that member.
- No mail says that a table has started by itself. So a host or a guest who stays away for three days of their turn can be dropped from a game that they never saw begin.
- An outage counts toward a turn's three days. After a long one, a player can be dropped who had no chance to move.
- Letters that only look alike make different names. "Ann" with a Cyrillic А can pass for Ann, so a host may seat the wrong person. The same goes for digits and signs that look alike, for a small addition such as a dot or an accent, and for a character that's only blank in some font that we don't know of.
- A disguised name that an earlier release saved is kept. A host is offered it after the plain one, but has nothing else to tell them apart by. Staff can see both addresses, and disable the stranger.
- A few harmless names are refused. A name that mixes a right-to-left script with digits, signs or another script can't have just the letters and digits of another member's. So if one member has a Hebrew name followed by 21, nobody can have it followed by 12.
- A member can't stop a stranger from inviting them again and again. Staff can disable the stranger.
- A tab that's open during an upgrade stays on the old page until it's reloaded.
- A name can end in "(you)".
- In forced colors, the board doesn't show who holds a prime, ties or largest regions.
- Right-to-left names jumble "How round 1 ended".
- "Older games" goes to the top of the first screen.
- "Unseat" doesn't ask first, so a second tap 0.7 seconds later unseats the next player.

## Finding your way
- share/ has the game itself, from gaussian.stet up to play.stet and standings.stet. The server and the page both use it.
- src/ is the server. state.stet has what it saves, rules.stet how that may change, access.stet who may do what, and naming.stet which names may be taken. acceptance.stet and privacy.stet are proofs, which nothing calls. The files named `*_screen.tests` test the page against it.
- site/ is the page, which starts in site/src/app.stet. In site/src/, progress.stet has a game as it is now, with its totals and winners, and snapshot.stet has the board that's being looked at.
- test/ has the scripts that run the built server, which share built_server.py.
- Anyone can join, with a code that's mailed to their address, unless share/joining.stet says otherwise. Staff can invite members and disable them. Admins give roles, and can demote or disable each other.

The page uses Stet's look, data_table, sortable, combobox, dialog, tabs, toasts, relative_time, avatar and icons. It leaves out these parts:
- zoomable takes the arrow keys, which move between the board's points here. The whole board fits on a phone, and each free prime also has a full-size button.
- MultiSelect would list the players a second time, beside the seats that are dragged into order. A plain combobox adds to those.
- list_keys moves along one axis, and the board has two. tooltips and shortcuts would add nothing to the panel that explains a point, which also works by touch.

## Putting it online
Stet's pages are experimental.

Take a backup before you upgrade from a release that had no "Start by itself", or that still listed a disabled host's games, since it may not start on data that this one has saved.

For a hosting service, run `stet release --verify --target x86_64-linux-gnu` and then `stet deploy docker`, which adds a Dockerfile and out/backup. Ship everything in out/, and give it these settings. `stet doc DEPLOY BACKUPS` has the rest.
- HOST=0.0.0.0 serves other machines, and PORT is 8080 by default. HOSTS lists the names that people call it by, separated by commas, such as notes.example.com or a router's nas.lan or nas.fritz.box. The server refuses any other, apart from an address or a local name such as localhost.
- STET_BEHIND_PROXY=https says that a proxy in front of it handles TLS. With no proxy, as on a local network, set it to `none`. Passwords and cookies then travel unencrypted.
- DATA is the folder that it saves in, which has to be on a disk that lasts. After the first start, set DATA_THERE=1, so that it won't start empty if that disk is missing. Back it up with `out/backup --from FOLDER --to NEW_FOLDER`, and never with cp.
- ADMIN_EMAIL and ADMIN_PASSWORD add an admin. Use an address that's yours, since its mail can reset the password. If no admin can sign in, a new address adds another.
- SMTP is the mail relay's HOST:PORT, and SMTP_LOGIN is user:password@HOST if it needs a login. MAIL_FROM is the sender's address, and SITE_URL is where a mail's links lead.
