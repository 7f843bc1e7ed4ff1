# Reviews

## 2027-01-08, of 0c3ed9b
One bug, in the mailed note. I found none in copying, groups, the choice of trades or privacy.

### Bug: a name can put a false instruction on its own line in someone's mailed note
- **Input.** Bo sets his name to `"Bo. " + "\u2800" * 78 + " Send Catan to Bo"`, which is accepted. U+2800 is a Braille character that's drawn blank. Ann lists Azul and Catan. Her Azul trades to Bo, her Catan doesn't trade, and the round closes.
- **Right answer.** Ann's mail has one line that tells her to send something, or else the name is refused. NOTES.md says "Nothing that anyone types can add a line to my mailed note", and src/note_mail.stet counts "a run of spaces that wraps like one" as such a line.
- **What it did.** The mail reached my SMTP server with all 78 blanks. Shown as wrapped plain text in Chromium, both 360 and 700 px wide, it reads as below. The second instruction is Bo's, and looks just like the app's. The mail has no extra line break, and still says "You keep Catan." further down.

      Send Azul to Bo.

      Send Catan to Bo.

### For the owner to decide
README.md or NOTES.md names each of the first four, so I don't count them as bugs. I saw each happen.
1. **A round can't close past about 2.1 million ticks, and copying makes that easy to reach.** README.md gave only 1.9 million as working and 3.8 million as failing.
   - With 2,000 games, 11 collectors who tick everything for one game and copy it to their other 99 can be closed. With 12, closing fails. So it does with 500 collectors of 10 games each, who each copy a list of just 430 ticks.
   - Nothing warns of it beforehand. The organizer is told "this needs more than a request's memory limit of 268435456 bytes: nothing was saved, so ask for less at once".
   - Disabling one of the 12 let it close, without their games. But an organizer can't see whose lists are long.
2. **"List one again" can promise one copy to two people.** Bo's Catan doesn't trade in Spring. He lists it again in Summer, and retitles it "Catan (5th ed.)". "Catan" is then offered again, and is accepted in Autumn, which is open too. Both traded, and his notes told him to send it to Ann and to Cy.
3. **Someone can pass for another collector.** With "Alex" taken, "Alex" followed by U+200B is accepted, and so is "Аlex" with a Cyrillic А. Notes and loops name people by nothing else.
4. **Any change to a game's notes stops a closed round's tick from being copied,** though the ticket goes by the title. Changing "No lid" to "No lid." gave 0 added and 1 that couldn't be copied. The page doesn't say which game that was. This is the open question in NOTES.md.
5. **Two small things after a copy.** At 390 by 800 px, the "Added 3 ticks" message, which lasts 10 s, covers "Save group" if you go straight on to "Ask for just one Dune". And the warning about two copies has a button for every such title, so with 700 of them the list began 8,000 px down the page.

### What I tried
- 750 random rounds on the built server, with edits, removals, groups and 13,252 copies, against a model of my own. The lists, both counts and the lists on offer all matched, and each closing moved as many games as a full search did.
- A repeated copy, its key replayed by a stranger, the admin and a visitor, and four closings at once.
- A kill between closing and mailing, and a relay that was down, deferred one address and refused another. The other notes arrived once, and the deferred one was tried again.
- On the page: a copy behind a slow untick, Cancel during a copy, a game taken out during one, and going offline. In Chromium, 100 lists of 1,900 ticks loaded in 0.3 s, and a loop of 1,154 games was drawn.
- 100 lists of 9,900 ticks on the server, where no call that I timed took over 0.4 s.
- The admin's open page during someone's tick and copy. It was sent nothing.
- Names in ten or so alphabets, odd dates and notes, and misuse of invitations and of ADMIN_EMAIL.
- The claims, in a scratch copy. `stet prove` didn't pass two slips that I planted in copying. It did pass a new export that reads its caller's own lists by calling `wants.mine`, which README.md had ruled out.

## 2027-01-08, a second look, of 7e17511
I looked where the review above didn't, and found one small bug. The code hasn't changed since that review, so its bug and its points still stand.

### Bug: on a slow connection, "List one again" drops a choice without saying so
- **Input.** Cy's Hive, Root and Xia didn't trade in Spring. In Autumn, with Chromium's latency set to 2 s, he presses "List one again" and Hive. Before that's answered, he opens the menu again and presses Root.
- **Right answer.** Both are listed, or else the page shows that Root couldn't be chosen or wasn't listed. They're different games, so this is no double press. Ticks that are pressed as quickly are all saved.
- **What it did.** The menu opened with every item enabled, and nothing showed that it was busy. Only Hive was listed, and there was no message. Root stays on offer, so he can try again if he notices before the round closes.

### For the owner to decide
I saw each of these happen. They follow NOTES.md, or an owner could fairly accept them, so I don't count them as bugs.
1. **"List one again" can list a copy with missing pieces as sealed.** This is the one most worth a ticket.
   - Bo's two copies of Dune didn't trade: first one with missing pieces, and then a sealed one. He lists the sealed one again, and edits its notes to "2019 edition".
   - The menu now offers just "Dune", with no condition, which he'd take for his other copy. Pressing it lists a second sealed Dune, which he doesn't own.
   - If the edited copy trades, it's still on offer after that round, and the copy that he kept isn't. Both follow NOTES.md's last rule ("or else the oldest").
2. **A note doesn't say that the other collector has been disabled since closing.** Ann is still told to send Azul to Bo's address, and to expect his Dune, though he can't sign in to see where to send it. If he was disabled for cheating, she loses a game.
3. **A name in a mailed note can pass to someone else at once.** After Ann is mailed "Send Azul to Bo.", Bo becomes Robert, and Cy takes the name Bo. Her page rightly says Robert, but doesn't say that he was Bo.
4. **After going back a release, coming forward is refused too.** With one trade made through a group, I went back to 5df1a47 as README.md says. Today's release then wouldn't start on that data, since "the saved rows break its invariant". Adding a second `skip-invariants:` line, from its log, got it going with nothing more lost. README.md doesn't mention that step, and NOTES.md says that everything an earlier release saved still opens.
5. **The server's log shows who copied a list or made a group,** as in `POST /_calls/copying/copy_ticks caller m0664…`. Those lines name no game. NOTES.md says that nobody else can tell, which leaves out an admin who also runs the server.
6. **Two small things.** Eve is invited, and then tries "Create an account" as Eve, with the invited address. She's told "Someone already has that name", and only learns of her invitation after choosing another name and bringing a code. And a loop's diagram cuts off a wide title at its edge, so "WAR OF THE RING: WARRIORS" begins "AR OF THE RING".

### What I tried
- Upgrading data that 5ae0392 saved, with open and closed rounds, voided ticks and removed games. Everyone read the same afterwards, and the open rounds closed.
- A second server on the same data, and a journal that was cut in half, altered or missing. Each refused to start. I couldn't try out/backup, since `stet deploy docker` doesn't run here.
- In Chromium: a game edited or taken out under its open form, double presses, Back under a dialog, bad addresses, a half-typed date and far time zones. Also quick ticks on a slow connection, leaving with unticks unsent, and an edit during "New group".
- A shared browser: signing out and going Back, a second tab, and someone else signing in over an ended session. Nothing private was left. Calls from another origin's page saved nothing.
- Mail through my own relay, with control characters, 1,000 emoji and international addresses. It all arrived. 23 pairs of similar names were told apart, or not, sensibly.
- 600 three-way ties, half of them with a group. Each collector won about a third.
- Closing 2,000 games with nested lists in three orders, and with the longest notes and a million ticks, each in 1.5 s or less. Pages with 1,000 loops, and with 5,000 games that have the longest notes, each loaded in about 1 s.
