# Reviews

## 2027-01-08, of 0c3ed9b
One bug, in the mailed note. I found none in copying, groups, the choice of trades or privacy.

### Bug: a name can put a false instruction on its own line in someone's mailed note
- **Input.** Bo sets his name to `"Bo. " + "\u2800" * 78 + " Send Catan to Bo"`, which is accepted. U+2800 is a Braille character that's drawn blank. Ann lists Azul and Catan. Her Azul trades to Bo, her Catan doesn't trade, and the round closes.
- **Right answer.** Ann's mail has one line that tells her to send something, or else the name is refused. NOTES.md says "Nothing that anyone types can add a line to my mailed note", and src/note_mail.stet counts "a run of spaces that wraps like one" as such a line.
- **What it did.** The mail reached my SMTP server with all 78 blanks. Shown as wrapped plain text in Chromium, both 360 and 700 px wide, it reads as below. The second instruction is Bo's, and looks just like the app's. The mail has no extra line break, and still says "You keep Catan." further down.

      Send Azul to Bo.

      Send Catan to Bo.

### For the owner to decide
README.md or NOTES.md names each of the first four, so I don't count them as bugs. I saw each happen.
1. **A round can't close past about 2.1 million ticks, and copying makes that easy to reach.** README.md gave only 1.9 million as working and 3.8 million as failing.
   - With 2,000 games, 11 collectors who tick everything for one game and copy it to their other 99 can be closed. With 12, closing fails. So it does with 500 collectors of 10 games each, who each copy a list of just 430 ticks.
   - Nothing warns of it beforehand. The organizer is told "this needs more than a request's memory limit of 268435456 bytes: nothing was saved, so ask for less at once".
   - Disabling one of the 12 let it close, without their games. But an organizer can't see whose lists are long.
2. **"List one again" can promise one copy to two people.** Bo's Catan doesn't trade in Spring. He lists it again in Summer, and retitles it "Catan (5th ed.)". "Catan" is then offered again, and is accepted in Autumn, which is open too. Both traded, and his notes told him to send it to Ann and to Cy.
3. **Someone can pass for another collector.** With "Alex" taken, "Alex" followed by U+200B is accepted, and so is "Аlex" with a Cyrillic А. Notes and loops name people by nothing else.
4. **Any change to a game's notes stops a closed round's tick from being copied,** though the ticket goes by the title. Changing "No lid" to "No lid." gave 0 added and 1 that couldn't be copied. The page doesn't say which game that was. This is the open question in NOTES.md.
5. **Two small things after a copy.** At 390 by 800 px, the "Added 3 ticks" message, which lasts 10 s, covers "Save group" if you go straight on to "Ask for just one Dune". And the warning about two copies has a button for every such title, so with 700 of them the list began 8,000 px down the page.

### What I tried
- 750 random rounds on the built server, with edits, removals, groups and 13,252 copies, against a model of my own. The lists, both counts and the lists on offer all matched, and each closing moved as many games as a full search did.
- A repeated copy, its key replayed by a stranger, the admin and a visitor, and four closings at once.
- A kill between closing and mailing, and a relay that was down, deferred one address and refused another. The other notes arrived once, and the deferred one was tried again.
- On the page: a copy behind a slow untick, Cancel during a copy, a game taken out during one, and going offline. In Chromium, 100 lists of 1,900 ticks loaded in 0.3 s, and a loop of 1,154 games was drawn.
- 100 lists of 9,900 ticks on the server, where no call that I timed took over 0.4 s.
- The admin's open page during someone's tick and copy. It was sent nothing.
- Names in ten or so alphabets, odd dates and notes, and misuse of invitations and of ADMIN_EMAIL.
- The claims, in a scratch copy. `stet prove` didn't pass two slips that I planted in copying. It did pass a new export that reads its caller's own lists by calling `wants.mine`, which README.md had ruled out.
