# Land of Complex Primes

A territory game on the Gaussian integers, for two to four players. They take turns claiming primes, every other point goes to whoever holds the most of its prime factors, and the largest connected region wins.

A host chooses a board, and seats members or computer players, or opens the table to anyone. The board follows the game live. It explains any point's ownership, previews a claim before it's made, and can look back at each earlier turn. The page /rules teaches the game, and NOTES.md has the rules in full, with the questions that the spec leaves open.

It's a web page and its server, written in Stet. The tests need Node 22.15 or later, Chromium and Python 3.

    stet run --watch    # serves it at http://127.0.0.1:8081, and prints the code that you need to join
    stet prove          # proves the claims
    stet test --scripts # runs the tests
    stet accept         # records the stored types, after they change
    stet release        # writes a release of the server, with the page in it, to out/

## What's proved
Of every change that the server can make (src/rules.stet):
- A claim is made only by the player whose turn it is, or by the server for a computer, and is never taken back.
- No prime is claimed if it or one of its rotations has been, and only the game's own primes are.
- Only the host seats other people, opens a table, starts a game or deletes it. A game's board never changes, and nor do its seats once it has started.
- Nobody is made to resign until their turn has lasted three days, and a finished game never changes.

Of the game's arithmetic (share/):
- A point's factors multiply back to it, allowing for rotation. That they're prime is only tested, for every point of every board.
- A point belongs to the one player who holds more of its factors than any other does, counting repeats, and otherwise to nobody.
- The region that's scored is connected, and has only that player's points, so a tied point connects nothing. That it's their largest is only tested, against a slow model.
- Turns go round the seats in order, nobody moves twice in a row, and a player who has resigned gets no turn. Who is next after a resignation is only tested.
- The winners are just those players who haven't resigned and have the best score among them.

Games are private rows. The one function that opens them for a member is proved to do so only for the host, a player, or a game that's open. The only other readers are the store's rules and indexes, and the job that moves for a computer.

## What's only tested
- Which points and primes each board has, and the multiplication that the proof of the factors relies on.
- The code that joins those proved steps up into a whole board's scores, against a slow model on generated games.
- That the server accepts each fair move, words its refusals well, and copes with races, lost replies, crashes and restarts.
- That no reply gives away a private game's moves, or an email address.
- How well the computers play.
- All of the page: colors, scores, previews, explanations and lists.

## Finding your way
- share/ has the game itself, from gaussian.stet up to play.stet. The server and the page both use it.
- src/ is the server. state.stet has what it saves, rules.stet how that may change, and access.stet who may do what. The files named `*_screen.tests` test the page against it.
- site/ is the page, which starts in site/src/app.stet.
- Anyone can join, with a code that's mailed to their address, unless share/joining.stet says otherwise. Staff can invite members and disable them. Admins give roles, and can demote or disable each other.

The page uses Stet's look, sortable, combobox, dialog, toasts, relative_time, avatar and icons. It leaves out these parts:
- zoomable takes the arrow keys, which move between the board's points here. The whole board fits on a phone, and each free prime also has a full-size button.
- data_table has no table to draw. Games are cards with maps, and a scoreboard is at most four players in the order of their turns.
- MultiSelect would list the players a second time, beside the seats that are dragged into order. A plain combobox adds to those.
- list_keys moves along one axis, and the board has two. tooltips and shortcuts would add nothing to the panel that explains a point, which also works by touch.

## Putting it online
Stet's pages are experimental, and `stet doc KNOWN.pages` lists their known bugs.

For a hosting service, run `stet release --verify --target x86_64-linux-gnu` and then `stet deploy docker`, which adds a Dockerfile and out/backup. Ship everything in out/, and give it these settings. `stet doc DEPLOY BACKUPS` has the rest.
- HOST=0.0.0.0 serves other machines, and PORT is 8080 by default. HOSTS lists the names that people call it by, separated by commas, such as notes.example.com or a router's nas.lan or nas.fritz.box. The server refuses any other, apart from an address or a local name such as localhost.
- STET_BEHIND_PROXY=https says that a proxy in front of it handles TLS. With no proxy, as on a local network, set it to `none`. Passwords and cookies then travel unencrypted.
- DATA is the folder that it saves in, which has to be on a disk that lasts. After the first start, set DATA_THERE=1, so that it won't start empty if that disk is missing. Back it up with `out/backup --from FOLDER --to NEW_FOLDER`, and never with cp.
- ADMIN_EMAIL and ADMIN_PASSWORD add an admin. Use an address that's yours, since its mail can reset the password. If no admin can sign in, a new address adds another.
- SMTP is the mail relay's HOST:PORT, and SMTP_LOGIN is user:password@HOST if it needs a login. MAIL_FROM is the sender's address, and SITE_URL is where a mail's links lead.
