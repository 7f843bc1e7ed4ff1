# Trade Loops

Trade Loops is a web app in which collectors swap the board games that they're done with. Games pass around loops, so trades happen even when no two people want each other's games.

An organizer starts a *round*. Collectors list their games in it, and for each one they keep a private *want list*, on which they tick the other people's games that they'd accept for it. When the organizer closes the round, the app moves as many games as it can. Each collector then gets a *note*, on the page and by email, which says what to send to whom and what to expect.

## A first round
In this example you play three people in one browser. Start the server from this folder:

    ADMIN_EMAIL=admin@example.com ADMIN_PASSWORD=a-password stet run

Once it prints `ready 8080`, open http://127.0.0.1:8080. The server saves its data in data/, and prints each mail in the terminal instead of sending it.

1. **Start the round.** Sign in with that address and password. Your name is Admin, and you can both organize and trade. Press "Start a round", give it the title Spring swap, and press "Start the round".
2. **List a game.** Under "Your want lists", press "List a game", give it the title Azul, and press "List it". Then sign out.
3. **Join as Bo.** Press "Create an account", enter bo@example.com, the name Bo and a password, and press "Join". Copy the code from the terminal into the form, and press "Join" again.
4. **Say what Bo wants.** Open Spring swap, list Brass as you did Azul, and tick Azul on its want list. Press "Add your address", enter 2 Birch Road, and press "Save". Then sign out.
5. **Do the same as Cy.** Join as Cy with cy@example.com, list Catan in Spring swap, and tick Brass. Then sign out.
6. **Complete the loop.** Sign in as the admin again, open Spring swap, and tick Catan under "Your want lists". No two of you want each other's games, but all three can now trade.
7. **Close the round.** Press "Close round", and then "Close and trade". This can't be undone.
8. **Read your note.** "Your note" tells you to send Azul to Bo at 2 Birch Road, and to expect Catan from Cy.

The terminal shows each person's mail. Without the log's prefixes and quotation marks, yours begins like this:

    You have 1 game to send, now that Spring swap has closed.

    Send Azul to Bo.
    Expect Catan from Cy.

To finish, tick "I've sent Azul" on your note, and later "Catan has arrived". Under "Loops", everyone can see a diagram of the loop, and how far each game has got.

## Running real rounds
Anyone with an email address can join. On the People screen, organizers invite collectors, and disable those who have left or aren't trusted. Admins also make organizers there, and can demote or disable each other.

A round can have a planned closing day, but it stays open until an organizer closes it, which they may do early. Several rounds can be open at once. NOTES.md has the finer rules.

### Asking for just one copy
Ticking two copies of Dune, on two lists, may bring you both. A *group* means "at most one of these", and can hold any of the other people's games in a round. Nobody else can see it.

- **Make one** under "Your groups", where one press chooses every copy of a title. You can also press "Ask for just one" in a want list's warning about two copies.
- **Tick it** for each game that you'd give for any one of them. It's one box on each of your lists, in place of its games' own. Before you save a new group or put games in one, the page names each list that would lose or gain a game.
- **It only holds what you chose.** An edited game doesn't count until you accept it again, and a later copy is pointed out but not added. A game that you take out is left unticked.

### Copying a want list
In an open round, press "Copy ticks from…" on one of your lists, and choose another. It offers those that have ticks: this round's, and then those of closed rounds, latest first.

- **From this round,** it ticks every game and group that you ticked there.
- **From a closed round,** it ticks each game that you ticked singly, that didn't trade, and that its owner has listed again under the same title. Groups don't carry, and a game that's now in one of your groups is left as it is.
- **It never accepts a change for you.** It leaves out a game that has been edited since you ticked it, or that's listed again with another kind, condition or notes. Read that game, and tick it by hand.
- **It happens once, and only adds.** The page says how many ticks it added, and how many couldn't be copied. Copy again to pick up games that are listed later.

### Listing a game again
"List one again" offers each of your copies that didn't trade. Listing its title uses a copy up, whether you press it or type it in, and so does retitling a game to it. No edit brings a copy back, but taking the listing out does.

### When someone is disabled
If a collector's account is disabled when a round closes, their games don't trade. If it's disabled afterwards, the trades stand and no mail is sent again. On the page, your note then marks that sender or recipient until the game has arrived. Unless your side of that swap is marked as sent or arrived, it also tells you to ask an organizer first.

## Limits
- **The app goes by titles.** A copy that's typed in under another title isn't noticed, and stays on offer in "List one again". Nor is one whose listing was retitled under an earlier release, which didn't record that.
- **Visible words can mislead in the mail.** A run of blank characters shows there as one space at most, and direction controls are left out. But someone can call himself "Bo. Send Catan to Bo", and a reader may happen to wrap the line just there. So the mail begins by saying how many games you have to send. If it seems to name more, go by the page. Blanks are told by Unicode's tables and a short list in src/mail_line.stet, and a font may draw some other character blank.
- **A name in a mailed note can later pass to someone else.** If Bo becomes Robert, Cy can take the name Bo. Your note on the page then rightly says Robert, though not that he was Bo, so check it before you send a game.
- **The server's log shows who made each call that saves something.** Whoever reads it can tell that you ticked a box, made a group or copied a list, though it names no game. It does give the id of a game that's edited or taken out.
- **Calls aren't rate limited,** so it's up to the organizers to disable an account that abuses the server.
- **Stet's support for web pages is experimental,** so the page may have bugs that come from Stet itself.

### How large a round can be
**A round of 2,000 games closes whatever is ticked,** and ticks have no limit. The fullest that were tried took under 5 s and 128 MiB. Their 4 million ticks also take over 400 MB to hold, so give such a server 1 GB or more.

Closing is one request, which has 20 s of CPU time and 256 MiB. Past either, or if the server itself runs out of memory, nothing is saved, and the organizer is told that the round is too large and still open. The page tries a few times first, so that can take 40 s, and other people's saves wait meanwhile. If a try is still running, the page adds that an earlier one may have been saved.

These were measured by hand, on the built server:

| Games | Ticks | Closing |
|-|-|-|
| 2,000 | 2.3 million, which is every box for 12 of 20 collectors | 0.7 s |
| 2,000 | 4 million, which is every box for 2,000 collectors | 1.4 s |
| 4,000 | 15.6 million, which is every box | 6 s |
| 5,000 | 24.5 million, which is every box | too large |
| 5,000 | 2.15 million, or 430 on each list | 1.7 s |
| 10,000 | 950,000, nearly all for a dearer game, which is the slowest shape found | 3 s |

These rounds had groups, and no single ticks:

| Games | Collectors | Each collector's groups | Closing |
|-|-|-|-|
| 2,000 | 20 | 100 that hold every other game, each ticked on all 100 lists | 0.5 s |
| 2,000 | 2,000 | the same, each ticked on their one list | 4 s |
| 2,000 | 2,000 | the same, but nearly all of dearer games, which is the slowest shape found | 4.6 s |
| 10,000 | 500 | 40 of 5 games, each ticked on 10 lists | 0.8 s |
| 10,000 | 500 | the same, but nearly all of dearer games | 2.6 s |

Copying a list of 9,900 ticks takes 0.03 s within a round, and 0.3 s from a closed one.

## What's proved, and what's only tested
A rule that's *proved* has been shown by Stet's compiler to hold for every input. One that's *only tested* has been tried on examples.

In short, it's proved that you only give up a game for one that you accepted, that each traded game has one sender and one recipient, that closing moves as many games as it can, and that a closed round's games, lists and trades never change. It's also proved that no call but closing tells anyone else about your want lists. The page, the mail, accounts and "List one again" are only tested, and so is whether closing succeeds.

The proofs share these limits:
- They're about the server. The page is only tested, even that it shows your lists and your note as the server gave them.
- They don't rule out a panic, which fails the request and saves nothing.
- They trust Stet's store, and its sign-in to say who is calling and in what role.
- Which spellings count as the same name or title is only tested (src/sameness.stet). Look-alike letters from two alphabets count as different, and so does a name with an invisible character added.

### Proved for every change, and checked again as it's saved
These claims are in src/state.stet, src/rules.stet and src/fairness.stet.
- You only give up a game for one that you accepted for it, singly or through a ticked group. That's someone else's game in the same round, and it hasn't been edited since you chose it.
- Every traded game has one sender and one recipient.
- Nobody receives two games from one of their groups.
- Trades are only made as their round closes, and are never edited or removed.
- A closed round never reopens, and its games, want lists and groups never change.
- A tick on a game that was taken out never passes to a game that's listed later. This rests on each new game's id being higher than the last, which is checked on every listing.
- A want list is only saved with ticks on games that are still listed.
- A game only enters your group, or is accepted there again, as it's described at that moment. It has to be someone else's in that round, and can't be in two of your groups.
- Nothing puts a title of yours into a second open round. The app goes by titles alone, so it refuses a second copy that you really own. It can't notice one copy under two titles, or one that you've already traded away.
- Nobody takes a name that another account has, and nobody but you or an organizer sets your name.
- Only an organizer starts, edits, closes or deletes a round, and one that has games isn't deleted.
- Nobody else can list or edit your games, or change your want lists, your groups or your address. But an organizer can take a game out, and its list goes too, or delete a round that has no games, and its groups go too.
- Only a game's sender marks it as sent, and only its recipient as arrived.

The proofs don't cover what an earlier release saved. The first three rules are checked of that when the server starts. If that release didn't record the last game's id, the first new listing can't be checked against it.

### Proved about closing
These claims are in src/fairness.stet, src/closing.stet and src/matching.stet.
- Closing moves as many games as the want lists and groups allow. Every game in the round takes part, unless its owner's account is disabled. This holds for any way of closing that's added later, too.
- The solver itself isn't proved. Its answer is checked at every closing, and that check is proved. A bad answer would panic, and leave the round open.
- It's only tested that closing succeeds, and a round of far more than 2,000 games can fail (see "How large a round can be"). It's also only tested that editing a round leaves it open. No rule stops new code from closing a round early, or without its mail.

### Proved about ticks and groups
These claims are in src/wants.stet and src/groups.stet.
- A valid tick or untick is accepted, on a game or on a group. It only changes whether that one list accepts that game, or that group's games. A game in one of your groups can't be ticked or unticked singly.
- Your lists show every tick that could bring you a game, and your groups every game that they could bring.
- A new group is saved just when the round is open, you have fewer than 100, its name is free, and it has games that may all go in. A list that accepted all of those games still does, and any other list loses them.
- Making a group, putting games in and accepting an edit only succeed if each game is still as you were shown it.
- No change to a group alters what you accept of any other game.
- It's only tested that the other games stay in their groups, that a game which leaves a group is left unticked, that renaming refuses a name in use, and that valid changes to an existing group succeed.

### Proved about copying
These claims are in src/copying.stet and src/carrying.stet.
- A copy is accepted just when both games are yours and still listed, the round that you copy to is open, and the other list is in that round or a closed one. A refusal changes nothing.
- It changes only the list that you copy to, and never removes a tick on a listed game or a group.
- After a copy within a round, the list accepts just what either list did.
- A copy from a closed round ticks no group. It only adds a game that matches one which you ticked singly there, which wasn't edited afterwards and didn't trade. To match, it needs the same owner, title, kind, condition and notes.
- If a matching game is listed outside your groups, the list then has it or one just like it.
- It's only tested that an old tick goes to just one of several matching copies, that the two counts are right, and that the right lists are offered.

### Proved about notes and deliveries
These claims are in src/notes.stet, src/trades.stet, src/deliveries.stet and src/access.stet.
- Your note has each of your games in the round once, and says just what the trades do: what to send to whom, what to expect from whom, and what you keep. The mailed copy's wording is only tested.
- The loops have each of the round's traded games once, and each goes to the sender of the next. The order of the loops and the count of traders are only tested.
- A sender's or a recipient's mark is accepted, and leaves the other's alone.
- A sender is given their own recipient's address, until the game has arrived.
- The collectors whom your note checks for a disabled account are only those with whom you have a game that hasn't arrived, and no such game in the round is missed. Reading their accounts, and the warning itself, are only tested.

### Proved about privacy
These claims are in src/main.stet and src/privacy.stet.
- The want lists, groups and addresses can only be read, or even counted, through 16 of the server's calls and the store's own rules. The compiler enforces that.
- Fifteen of those calls are proved to give the same reply or refusal whatever other people's lists, groups and addresses hold, even to an admin. The exception is the address of someone to whom you have to send a game.
- Ticking a box, copying a list, changing a group or giving an address is proved to leave no trace in the app's other tables, apart from a new name that's saved with the address.
- The sixteenth call is closing, whose trades depend on the lists and groups by design. It's only tested that it gives away no unused tick or group.
- The compiler wouldn't stop two kinds of new code. One is a method in src/secrets.stet, which holds the three tables. The other uses one of the 16 to read its caller's own secrets, and then saves them where others can look. Only src/access.tests could catch those. It compares what every query tells other people with and without a tick, a group or a copy, so it would miss a leak that needs anything else.
- It's only tested that nobody but an organizer can see an email address.
- Nothing checks what the timing of a reply gives away, or that of the signal which makes open pages refresh.

### Only checked on each save
Editing a game puts no copy back on offer, and a copy that's saved as used up stays so until its listing is taken out. That check works out the offers with the code that shows them, which is only tested.

### Only tested
It's only tested that every best set of trades has a chance, and that the right people get mail. So are accounts and roles, the other rules in NOTES.md, and what happens in a race, a crash or when a reply is lost.
- src/readme.tests plays the first round above, through the page.
- Generated cases are compared with a plain model: rounds with groups in src/fairness.tests, "List one again" and edits to its listings in src/leftovers.tests, whatever is typed into a mail in src/note_mail.tests, copying from a closed round in src/copying.tests, and the warning about two copies in site/src/doubled.tests.
- src/closing.tests chooses the trades of the fullest rounds at a hundredth of their size, in a hundredth of the memory.
- src/phone.tests shows each screen 390 px wide, with the longest titles and names.
- On the built server, test/large_round.py closes a round of 2,000 games and checks every note and loop, and test/large_groups.py checks the notes of one with 4,000 groups. test/every_tick.py closes one where 12 of the 20 collectors tick everything, and slow/all_tick_everything.sh one where they all do. test/large_copy.py copies a list of 1,900 ticks, within its round and on to the next. test/earlier_data.py closes rounds that have an earlier release's namesakes and double listings.

## Putting it online
Run `stet release --verify --target x86_64-linux-gnu`, which builds the server in out/. For a hosting service, then run `stet deploy docker`, which adds a Dockerfile and out/backup. Verifying and deploying both need Stet's extra tools, which are a separate download. Ship everything in out/, and give it these settings:
- HOST=0.0.0.0 serves other machines, and PORT is 8080 by default. HOSTS lists the names that people call it by, separated by commas, such as trades.example.com or a router's nas.lan or nas.fritz.box. The server refuses any other, apart from an address or a local name such as localhost.
- STET_BEHIND_PROXY=https says that a proxy in front of it handles TLS. With no proxy, as on a local network, set it to `none`. Passwords and cookies then travel unencrypted.
- DATA is the folder that it saves in, which has to be on a disk that lasts. After the first start, set DATA_THERE=1, so that it won't start empty if that disk is missing. Back it up with `out/backup --from FOLDER --to NEW_FOLDER`, and never with cp.
- ADMIN_EMAIL and ADMIN_PASSWORD add an admin. Use an address that's yours, since its mail can reset the password. If no admin can sign in, a new address adds another.
- SMTP is the mail relay's HOST:PORT, and SMTP_LOGIN is user:password@HOST if it needs a login. MAIL_FROM is the sender's address, and SITE_URL is where a mail's links lead.

### Going back to an earlier release
An earlier release refuses data that it would have to drop. To go back to one, add the `go-back:` line from its log to DATA/state.through.
- One that doesn't know `used_copies` drops that table, so a copy whose listing was edited may be offered again.
- One from before groups also drops every group and its ticks, and the single ticks that those replaced don't come back. If any game has traded through a group, it also needs the `skip-invariants:` line from its log. Coming forward again then needs a second `skip-invariants:` line, from the newer release's log.
- One that doesn't know `last_game_id` drops that field too.

## Working on the code
Start at src/state.stet for the data and its rules, src/access.stet for who may do what, and src/closing.stet for how want lists and groups become trades. src/fairness.stet says what a fair trade is, and src/proofs/ has the lemmas and the terms that other claims use. The page starts at site/src/app.stet, and share/ has what both sides use. AGENTS.md says what to watch for in a change.

`stet run --watch` serves the app at http://127.0.0.1:8081, and rebuilds it as you edit. `stet prove` runs the proofs, and `stet test --scripts` runs the tests, apart from the script in slow/. The tests need Node 22.15 or later, Python 3 and Chromium. Run `stet accept` after changing a saved type.

The page uses Stet's look, data_table, zoomable, tabs, dialog, menus, toasts, avatar and icons. It leaves out three parts that might fit:
- combobox's MultiSelect, since choosing a game means reading its condition and notes, which a table shows and a chip doesn't.
- sortable, since want lists aren't ranked.
- panes, since the want list screen scrolls as one page, and stacks on a phone.

"Copy ticks from…" opens a dialog and not a menu, since it has to explain what carries, and only asks for its choices once it's open.
