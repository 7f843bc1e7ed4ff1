# Trade Loops

Collectors swap board games around loops of barter, so trades happen even when no two people want each other's games. They list the games that they're done with, and privately tick what they'd accept for each. When an organizer closes the round, as many games as possible move. Everyone gets a note, on the page and by email, and can follow each game in a diagram and a table until it arrives.

    ADMIN_EMAIL=you@example.com ADMIN_PASSWORD=a-long-password stet run --watch

Then open http://127.0.0.1:8081, sign in as that admin and start a round. Anyone can join, with a code that's mailed to them, and `stet run` prints the mail. Admins make organizers on the People screen, and can demote or disable each other. NOTES.md has the rules.

`stet prove` runs the proofs, and `stet test --scripts` the tests. Those need Node 22.15 or later, Python 3 and Chromium. Run `stet accept` after changing a saved type.

## How sure each rule is
**Proved for every mutation** (src/state.stet and src/rules.stet)
- A closed round never reopens, and its games and want lists never change. No trade is ever edited or removed.
- Only an organizer starts, edits, closes or deletes a round, and one that has games isn't deleted.
- Nobody else can list or edit your games, or change your want lists or your address. An organizer can only take a game out, with its list.
- Only a game's sender marks it as sent, and only its recipient as arrived. Looking up who those two are is only tested.

**Checked at every closing,** which saves nothing if a check fails
- The solver's answer follows the want lists, gives each game to one person, and moves as many games as any such answer could. The check is proved to let nothing else through (src/matching.stet). That the solver finds an answer, and is given the right lists, is only tested.
- Separately, the store refuses a trade unless the game received was ticked for the game given up, and hasn't been edited since. It also refuses one that leaves a traded game without exactly one sender and one recipient.

**Privacy**
- The compiler checks that only four functions can open a want list or an address (src/main.stet). One is proved to open only your own. One is proved to give an address only to the owner of a traded game that hasn't arrived. The other two make and check the trades.
- That no reply gives away a tick or an address, even to an admin, is tested by playing scenes with and without the secret. That a sender gets the right address is tested too.

**Only tested:** the notes, the mail, the diagrams and everything else on the page, along with races, lost replies and crashes. test/large_round.py closes a round of 2,000 games on the built server, and checks every note.

## Reading the code
Start at src/state.stet for the data, src/access.stet for who may do what, and src/closing.stet for how want lists become trades. The page starts at site/src/app.stet, and share/ has the types that both sides use.

The page uses Stet's look, data_table, zoomable, tabs, dialog, menus, toasts, avatar and icons. It leaves out three parts that might fit:
- combobox's MultiSelect, since choosing a game means reading its condition and notes, which a table shows and a chip doesn't.
- sortable, since want lists aren't ranked.
- panes, since the want list screen scrolls as one page, and stacks on a phone.

## Putting it online
Stet's pages are experimental, and `stet doc KNOWN.pages` lists their known bugs.

For a hosting service, run `stet release --verify --target x86_64-linux-gnu` and then `stet deploy docker`, which adds a Dockerfile and out/backup. Ship everything in out/, and give it these settings. `stet doc DEPLOY BACKUPS` has the rest.
- HOST=0.0.0.0 serves other machines, and PORT is 8080 by default. HOSTS lists the names that people call it by, separated by commas, such as notes.example.com or a router's nas.lan or nas.fritz.box. The server refuses any other, apart from an address or a local name such as localhost.
- STET_BEHIND_PROXY=https says that a proxy in front of it handles TLS. With no proxy, as on a local network, set it to `none`. Passwords and cookies then travel unencrypted.
- DATA is the folder that it saves in, which has to be on a disk that lasts. After the first start, set DATA_THERE=1, so that it won't start empty if that disk is missing. Back it up with `out/backup --from FOLDER --to NEW_FOLDER`, and never with cp.
- ADMIN_EMAIL and ADMIN_PASSWORD add an admin. Use an address that's yours, since its mail can reset the password. If no admin can sign in, a new address adds another.
- SMTP is the mail relay's HOST:PORT, and SMTP_LOGIN is user:password@HOST if it needs a login. MAIL_FROM is the sender's address, and SITE_URL is where a mail's links lead.
