# Land of Complex Primes

A territory game on the Gaussian integers, for two to four players. They take turns claiming primes, every other point goes to whoever holds the most of its prime factors, and the largest connected region wins.

Whoever opens has a great advantage, so a game is a series unless its host chooses a single game. A series has a round for each seat, everyone opens once, and the scores are added up.

A host chooses a board, and invites members, seats computer players, or opens the table to anyone. They start the game by hand, or have it start by itself once it has enough players. The board follows the game live. It explains any point's ownership, previews a claim before it's made, and can look back at each earlier turn of any round. The page /rules teaches the game, and NOTES.md has the rules in full.

It's a web page and its server, written in Stet. The tests need Node 22.15 or later, Chromium and Python 3.

    stet run --watch    # serves it at http://127.0.0.1:8081, and prints the code that you need to join
    stet prove          # proves the claims
    stet test --scripts # runs the tests
    stet accept         # records the stored types, after they change
    stet release        # writes a release of the server, with the page in it, to out/

The largest series takes a minute and a half, so it isn't among the tests. To play it:

    stet build && PROGRAM=$PWD/tmp/main PORT=8090 URL=http://127.0.0.1:8090 slow/largest_series.py

## What's proved
The proofs trust the store to save what it's given, and the sign-in to say who is asking. They don't rule out a request that panics, which saves nothing, or one that never ends.

Of every change that the server can make (src/rules.stet). These say nothing about what another release saved.
- Only the player whose turn it is can claim, and only the server claims for a computer. A claim is never taken back.
- Only the primes of a game's own board can be claimed, each once in a single game or a round, together with its rotations.
- Only the host seats other people, orders the seats, opens a table to everyone or deletes it.
- Only the host sets a table to start by itself, and only until it starts. A new table or a rematch is set to Off.
- A game starts only when its host starts it, or by itself with at least as many players as the host chose. A table that's set to start by itself does so as soon as it has that many and all have accepted.
- No game starts until each member in it, apart from its host, has accepted their seat. Nobody can accept for someone else, and an acceptance is kept for as long as its member has the seat.
- A member can't set up a game if 100 or more that they hosted ended in the last 24 hours. Counting those is only tested.
- A game's board and title never change, and nor does the game that it's a rematch of, or whether it's a series.
- Once a game has started, its seats and who may watch it never change, and it's never deleted.
- Nobody is made to resign until their turn has lasted three days by the server's clock, and then only by the host or a player who's still in. Nothing restarts or shortens a turn's time, and a round's opener has three days afresh.
- A round of a series begins just when the one before it ends, with every prime free. A round is skipped only if its opener has resigned.
- The first seat opens round 1, the second round 2, and so on. So nobody opens two, and if a series ends with two or more players still in, each has opened one.
- A finished game never changes, and nor do the claims of a round that has ended.
- Only staff can set someone else's name.
- Disabling or enabling a member changes no game.

Of the requests that the server has to accept (src/acceptance.stet). The limits on hosting never hold these up.
- A claim of a free prime, made in turn from a screen that's up to date, is accepted, and that prime is the one that's saved. A claim from a screen that's a round behind is refused.
- A player can resign, drop an idle player, take a free seat at an open table, accept a seat, or leave a table. A host can start a game that has two or more players, once all have accepted.
- A host can change "Start by itself" until the game starts, and what they chose is what's saved.

Of the game's arithmetic (share/). The page works out the colors, scores and winners with this code. That it does so for the right board and round, and shows the answers correctly, is only tested.
- A board has just the points of its shape. It offers each of its primes once, apart from a wild 1 + i.
- Every point but 0 has a list of factors, which are prime and multiply back to it, allowing for rotation. That same list decides its owner.
- A point belongs to the one player who has claimed more of its factors than any other has, counting repeats, and otherwise to nobody.
- A score is the size of the player's largest connected region. A region has only that player's points, so a tied point connects nothing.
- Turns go round the seats from the opener, skipping only those who have resigned. Nobody moves twice in a row within a round.
- A single game ends when every prime is claimed, and a series when no round is left. Either also ends when fewer than two players are still in, and in no other way.
- A single game's winners are the players with the best score, among those who haven't resigned.
- A player's total in a series is the sum of their scores in its rounds. Picking out each round's claims to score is only tested.
- A series is won by the best total among those who haven't resigned, and then by the most points owned. Players who are level on both share the win.

Of who sees a game:
- A member can read a private game only if they host it or have a seat at it, even one that they haven't accepted. The server also reads games to keep its lists and to move for computers. That those give nothing away is only tested.
- A stranger who asks for a private game, or tries to change it, gets the refusal that they'd get if it weren't there (src/privacy.stet). For the search for members to seat, that's only tested. Nothing is proved about how long a refusal takes.

## What's checked at run time
A change that would break one of these saves nothing.
- A game has at most four players, and at least two once it has started. Nobody has two seats.
- A series has no more rounds than seats.
- An acceptance ends when its member leaves or is unseated.
- Nobody takes a name that reads like another member's. Which names read alike is only tested, and Limits has what gets through.
- A game has at most one rematch.

## What's only tested
- That every factor of a board's points is among the primes that it offers. That's tried for every point of every board.
- That the server accepts the other fair requests, words its refusals well, and copes with races, lost replies, crashes and restarts.
- That a host finds a member by their name, and that nobody takes a reserved name, such as a computer's.
- That no blank, unusual space or direction mark disguises a name. src/naming.tests tries each blank at every place in a name, and compares short names with a model of how right-to-left text is drawn.
- The limit of 20 games, that a member under the daily limit gets a new game, and how a rematch or a practice game is set up.
- That a series counts as one game in the lists and toward both limits. Whole series are also compared with a plain model, in src/series_model.tests.
- That a table which starts by itself keeps the order of its seats, whoever's change starts it. Drawn changes to a table are compared with a plain model, in src/auto_start_model.tests.
- The order and the pages of the open games, and that the first screen leaves out a disabled host's open games and unanswered invitations. Drawn games are compared with a plain model, in src/disabled_host_model.tests.
- That a guest who has accepted or taken a seat is asked before they give it up.
- That a table and a game which were saved before members were asked still work. test/before_invitations/ has that release's data.
- That games which were saved before there were series go on as single games. test/before_series/ has that release's data.
- That a table which was saved before one could start by itself waits for its host. test/before_auto_start/ has that release's data.
- That members who already had disguised names can play on, and that a host who was already disabled is left out of the lists. test/before_name_checks/ has that release's data.
- That the totals at the top of the page are the ones in the standings. The page works them out once, and draws both from that.
- That a visitor is refused, and that no list or other reply gives away a private game, its moves, or an email address.
- That a computer always finds a move, and how well it plays.
- Sending a game to the page, and all that the page draws from it: colors, scores, standings, results, earlier rounds, previews, explanations, invitations and lists. The longest names are tried on screens from 320 pixels wide. Each point's written equation is multiplied out, on the largest board, and no button covers it.
- Accounts, which came with Stet's starter. The search for requests that break a rule never gets to set a password, since that takes a mailed code.

## Limits
- A resignation makes the rounds of a series unequal. The rounds after it are shared among fewer players, so some who are still in may have opened against more rivals than others did.
- A table that's set to start by itself waits for every invitation to be answered, even if it has enough players without that member.
- No mail says that a table has started by itself. So a host or a guest who stays away for three days of their turn can be dropped from a game that they never saw begin.
- An outage counts toward a turn's three days. After a long one, a player can be dropped who had no chance to move.
- Letters that only look alike make different names. "Ann" with a Cyrillic А can pass for Ann, so a host may seat the wrong person. The same goes for digits and signs that look alike, for a small addition such as a dot or an accent, and for a character that's only blank in some font that we don't know of.
- A disguised name that an earlier release saved is kept. A host is offered it after the plain one, but has nothing else to tell them apart by. Staff can see both addresses, and disable the stranger.
- A few harmless names are refused. A name that mixes a right-to-left script with digits, signs or another script can't have just the letters and digits of another member's. So if one member has a Hebrew name followed by 21, nobody can have it followed by 12.

## Finding your way
- share/ has the game itself, from gaussian.stet up to play.stet and standings.stet. The server and the page both use it.
- src/ is the server. state.stet has what it saves, rules.stet how that may change, access.stet who may do what, and naming.stet which names count as the same. acceptance.stet and privacy.stet are proofs, which nothing calls. The files named `*_screen.tests` test the page against it.
- site/ is the page, which starts in site/src/app.stet.
- Anyone can join, with a code that's mailed to their address, unless share/joining.stet says otherwise. Staff can invite members and disable them. Admins give roles, and can demote or disable each other.

The page uses Stet's look, data_table, sortable, combobox, dialog, tabs, toasts, relative_time, avatar and icons. It leaves out these parts:
- zoomable takes the arrow keys, which move between the board's points here. The whole board fits on a phone, and each free prime also has a full-size button.
- MultiSelect would list the players a second time, beside the seats that are dragged into order. A plain combobox adds to those.
- list_keys moves along one axis, and the board has two. tooltips and shortcuts would add nothing to the panel that explains a point, which also works by touch.

## Putting it online
Stet's pages are experimental, and `stet doc KNOWN.pages` lists their known bugs.

Take a backup before you upgrade from a release that had no "Start by itself", or that still listed a disabled host's games, since it may not start on data that this one has saved.

For a hosting service, run `stet release --verify --target x86_64-linux-gnu` and then `stet deploy docker`, which adds a Dockerfile and out/backup. Ship everything in out/, and give it these settings. `stet doc DEPLOY BACKUPS` has the rest.
- HOST=0.0.0.0 serves other machines, and PORT is 8080 by default. HOSTS lists the names that people call it by, separated by commas, such as notes.example.com or a router's nas.lan or nas.fritz.box. The server refuses any other, apart from an address or a local name such as localhost.
- STET_BEHIND_PROXY=https says that a proxy in front of it handles TLS. With no proxy, as on a local network, set it to `none`. Passwords and cookies then travel unencrypted.
- DATA is the folder that it saves in, which has to be on a disk that lasts. After the first start, set DATA_THERE=1, so that it won't start empty if that disk is missing. Back it up with `out/backup --from FOLDER --to NEW_FOLDER`, and never with cp.
- ADMIN_EMAIL and ADMIN_PASSWORD add an admin. Use an address that's yours, since its mail can reset the password. If no admin can sign in, a new address adds another.
- SMTP is the mail relay's HOST:PORT, and SMTP_LOGIN is user:password@HOST if it needs a login. MAIL_FROM is the sender's address, and SITE_URL is where a mail's links lead.
