# Trade Loops

Collectors swap board games around loops of barter, so trades happen even when no two people want each other's games. They list the games that they're done with, and privately tick what they'd accept for each. When an organizer closes the round, as many games as possible move. Everyone gets a note, on the page and by email, and can follow each game in a diagram and a table until it arrives.

    ADMIN_EMAIL=you@example.com ADMIN_PASSWORD=a-long-password stet run --watch

Then open http://127.0.0.1:8081, sign in as that admin and start a round. Anyone can join, with a code that's mailed to them, and `stet run` prints the mail. Admins make organizers on the People screen, and can demote or disable each other. NOTES.md has the rules.

`stet prove` runs the proofs, and `stet test --scripts` the tests. Those need Node 22.15 or later, Python 3 and Chromium. Run `stet accept` after changing a saved type.

## Groups
Ticking two copies of Dune, on two lists, may bring you both. A group means "at most one of these", and can hold any of the other people's games in a round. Nobody else can see it.

- **Make one** under "Your groups", where one press chooses every copy of a title. Or press "Ask for just one" in a want list's warning about two copies.
- **Tick it** for each game that you'd give for any one of them. It's one box on each of your lists, in place of its games' own. Before you save, the page names each list that would lose or gain a game.
- **It only holds what you chose.** An edited game doesn't count until you accept it again, and a later copy is pointed out but not added. A game that you take out is left unticked.
- **Closing** gives you at most one game from each group, and within that moves as many games as it can.

## Copying a want list
In an open round, press "Copy ticks from…" on one of your lists, and choose another. It offers those that have ticks: this round's, and then those of closed rounds, latest first. Nobody else can tell that you did.

- **From this round,** it ticks every game and group that you ticked there.
- **From a closed round,** it ticks each game that you ticked singly, that didn't trade, and that its owner has listed again under the same title. Groups don't carry, and a game that's now in one of your groups is left as it is.
- **It never accepts a change for you.** It leaves out a game that has been edited since you ticked it, or that's listed again with another kind, condition or notes. Read it, and tick it by hand.
- **It happens once, and only adds.** The page says how many ticks it added, and how many couldn't be copied. Copy again to pick up games that are listed later.

## How sure each rule is
The proofs are about calls that return, so they don't rule out a panic, which fails the request and saves nothing. They trust Stet's store, and its sign-in to say who is calling.

**Proved for every mutation** (src/state.stet, src/rules.stet and src/fairness.stet)
- A game is only given up for someone else's in the same round, which was accepted for it, singly or through a ticked group, and hasn't been edited since it was chosen.
- Every traded game has one sender and one recipient.
- Nobody receives two games from one of their groups.
- Each new game's id sorts after that of every game listed before it, so a removed game's id, and the ticks on it, never come back. That the store's ids do rise is checked on every listing, which panics otherwise. Earlier releases didn't record the last id, so this doesn't cover the first listing after an upgrade from one.
- Trades are only made as their round closes, and are never edited or removed.
- A closed round never reopens, and its games, want lists and groups never change.
- Nothing puts a title of yours into a second open round. The app goes by titles alone: it refuses a second copy that you really own, and can't notice one copy under two titles, or one that you've already traded away.
- Nobody takes a name that another account has. Which spellings count as the same name or title is only tested (src/sameness.stet). Letters from two alphabets that look alike count as different, and so does an invisible character.
- Only an organizer starts, edits, closes or deletes a round, and one that has games isn't deleted.
- Nobody else can list or edit your games, or change your want lists, your groups or your address. An organizer can only take a game out, with its list, or delete a round that has no games, with its groups.
- A want list is only saved with ticks on games that are still listed.
- A game only enters a group, or is accepted there again, as it is at that moment, and only if it's someone else's in that round. It has one place among your groups, so it can't be in two.
- Only a game's sender marks it as sent, and only its recipient as arrived.

These are also checked on each save. The proofs don't cover rows that another release saved, and only the first three rules are checked of those, when a release starts.

**Proved for every mutation, but not checked on saving**
- Whatever closes a round saves as many trades as any fair plan could, going by the saved want lists and groups. Only games are counted. Every game in the round takes part, unless its owner's account is disabled (src/fairness.stet and src/closing.stet). This rests on a proved check of the solver's answer, which runs at every closing and panics on a bad one (src/matching.stet). That the solver always passes it, and that closing succeeds, are only tested. So is that editing a round leaves it open: no rule stops a new mutation from closing one early with all of its trades, or without its mail.

**Proved about what a call does**
- A valid tick or untick is accepted, and changes just that box. A grouped game's own box is refused. A valid tick on a group is accepted too, and changes what you accept only on that list and among that group's games. Your lists show every tick that could count (src/wants.stet), and your groups every game that could (src/groups.stet).
- A new group is saved just when the round is open, you have fewer than 100, its name is free, and it has games that may all go in. A list that accepted all of them still does, and any other loses them.
- Making a group, putting games in and accepting an edit only succeed with each game just as you were shown it. No change to a group alters what you accept of any other game. That a game which leaves a group is left unticked, that renaming refuses a name in use, and that the other valid changes succeed, are only tested.
- Copying is accepted just when both games are yours and still listed, the round that you copy to is open, and the other list is in that round or a closed one. It never removes a tick on a listed game or a group, and changes nothing but the list that you copy to. A refusal changes nothing (src/copying.stet).
- After a copy within a round, the list accepts just what either list did. A copy from a closed round ticks no group, and only accepts a game with the same owner, title, kind, condition and notes as one that had a single tick that counted, and didn't trade. If such a game is listed outside your groups, the list then has it or one just like it. That an old tick goes to just one of several such copies, the two counts, and which lists are offered, are only tested.
- Once a round has closed, your note has each of your games in it once, and says just what the saved trades do: what to send to whom, what to expect from whom, and what you keep (src/notes.stet).
- The loops have each of the round's traded games once, and each goes to the sender of the next (src/trades.stet). The order of the loops and the count of traders are only tested.
- A sender's or a recipient's mark is accepted, and leaves the other's alone (src/deliveries.stet).
- A sender is given their own recipient's address, until the game has arrived (src/access.stet).

**Privacy**
- The compiler lets only 16 exports read the want lists, the groups or the addresses, even to count them (src/main.stet). That covers an export, a job or a method of State that's added later. The store's rules read them too.
- It doesn't cover a new method inside src/secrets.stet, which holds the three tables. Only tests would catch that: src/access.tests plays scenes with and without a tick, a group or a copy, and compares what every query, even a new one, tells other people. They'd miss a leak that needs something which no scene has.
- Fifteen of them are proved to give the same reply or refusal whatever other people's lists, groups and addresses hold, even to an admin. The exception is the address of someone you have to send a game. Ticking a box, copying a list, changing a group or giving an address is proved to leave no trace in the app's other tables (src/privacy.stet).
- The other is closing, whose trades depend on the lists and groups by design (see NOTES.md). That it shows no unused tick or group is only tested, by playing scenes with and without the secret. So is that only organizers can tell an email address.
- Nothing checks what a reply's timing gives away, or that of the signal which makes open pages refresh.

**Only checked on each save:** that nobody but you or an organizer sets your name.

**Only tested:** that every best set of trades has a chance, the mail's wording and who gets it, accounts and roles, the diagrams and everything else on the page, including its warnings and what it says a list will lose or gain, the other rules in NOTES.md, and races, lost replies and crashes. src/fairness.tests plays generated rounds, with groups, against a plain model. src/leftovers.tests does the same for "List one again", src/copying.tests for copying from a closed round, and site/src/doubled.tests for the warning about two copies. src/phone.tests shows each screen 390 px wide, with the longest titles and names. test/large_round.py closes a round of 2,000 games on the built server, and checks every note and loop, and test/large_groups.py checks the notes of one with 4,000 groups. test/large_copy.py copies a list of 1,900 ticks, within its round and on to the next. test/earlier_data.py starts it on an earlier release's namesakes and double listings, and closes those rounds.

## How large a round can be
Closing is one request, so it has 10 s of CPU time and 256 MiB. Past either, nothing is saved and the round stays open. These were measured by hand, on the built server:

| Games | Ticks | Closing |
|-|-|-|
| 2,000 | 1.9 million | 2 s |
| 2,000 | 3.8 million | out of memory |
| 5,000 | 450,000, each for a dearer game, which is the slowest shape found | 1.5 s |
| 10,000 | 950,000, likewise | 9 s |

So about 20 accounts that tick every box of 2,000 games can stop a round from closing, until an organizer disables them. With copying, each needs to tick just one list of its 100.

These rounds had groups, and no single ticks:

| Games | Collectors | Each collector's groups | Closing |
|-|-|-|-|
| 2,000 | 200 | 20 of 5 games, each ticked on 5 lists | 0.15 s |
| 2,000 | 200 | 100 that hold every other game, each ticked on all 10 lists | 1.4 s |
| 2,000 | 20 | 100 that hold every other game, each ticked on all 100 lists | 0.8 s |
| 2,000 | 500 | one that holds every other game, ticked on all 4 lists | 1.3 s |
| 10,000 | 500 | 40 of 5 games, the popular ones more often, each ticked on 10 lists | 1.4 s |
| 10,000 | 500 | the same, but nearly all of dearer games, which is the slowest shape found | 7 s |

Copying a list of 9,900 ticks takes 0.03 s within a round, and 0.3 s from a closed one.

## Reading the code
Start at src/state.stet for the data, src/access.stet for who may do what, and src/closing.stet for how want lists and groups become trades. src/fairness.stet says what a fair trade is, and src/proofs/ has lemmas that you can skip. The page starts at site/src/app.stet, and share/ has the types that both sides use.

The page uses Stet's look, data_table, zoomable, tabs, dialog, menus, toasts, avatar and icons. It leaves out three parts that might fit:
- combobox's MultiSelect, since choosing a game means reading its condition and notes, which a table shows and a chip doesn't.
- sortable, since want lists aren't ranked.
- panes, since the want list screen scrolls as one page, and stacks on a phone.

"Copy ticks from…" opens a dialog and not a menu, since it has to explain what carries, and only asks for its choices once it's open.

## Putting it online
Stet's pages are experimental, and `stet doc KNOWN.pages` lists their known bugs.

For a hosting service, run `stet release --verify --target x86_64-linux-gnu` and then `stet deploy docker`, which adds a Dockerfile and out/backup. Ship everything in out/, and give it these settings. `stet doc DEPLOY BACKUPS` has the rest.
- HOST=0.0.0.0 serves other machines, and PORT is 8080 by default. HOSTS lists the names that people call it by, separated by commas, such as notes.example.com or a router's nas.lan or nas.fritz.box. The server refuses any other, apart from an address or a local name such as localhost.
- STET_BEHIND_PROXY=https says that a proxy in front of it handles TLS. With no proxy, as on a local network, set it to `none`. Passwords and cookies then travel unencrypted.
- DATA is the folder that it saves in, which has to be on a disk that lasts. After the first start, set DATA_THERE=1, so that it won't start empty if that disk is missing. Back it up with `out/backup --from FOLDER --to NEW_FOLDER`, and never with cp.
- ADMIN_EMAIL and ADMIN_PASSWORD add an admin. Use an address that's yours, since its mail can reset the password. If no admin can sign in, a new address adds another.
- SMTP is the mail relay's HOST:PORT, and SMTP_LOGIN is user:password@HOST if it needs a login. MAIL_FROM is the sender's address, and SITE_URL is where a mail's links lead.

An earlier release refuses data that it would have to drop. To go back to one, add the `go-back:` line from its log to DATA/state.through.
- One from before groups drops every group and its ticks, and the single ticks that those replaced don't come back. If any game has traded through a group, it also needs the `skip-invariants:` line from its log.
- One that doesn't know `last_game_id` drops that field too.
