# Notes

## Open questions
None.

## Rules that must always hold
Who may see and do what:
- A **visitor** can only join, sign in or reset a password.
- A **collector** sees every round, its games and, once it has closed, its loops. They list their own games, and tick what they'd accept for each, singly or through private groups that each mean "at most one of these".
- An **organizer** is a collector who can also start, edit and close any round, take a game out of an open one, and invite or disable collectors.
- An **admin** is an organizer who also gives out roles.
- Nobody can take a name that someone else has.

Trading:
- I give up a game only if I receive one that I accepted for it, by a single tick or through a group that's ticked on its list.
- I never receive two games from one of my groups.
- Every traded game has one sender and one recipient, and they're different people.
- Closing a round moves as many games as the want lists and groups allow, however it comes to close. A group is never counted as a game.
- A round of up to 2,000 games closes, whatever is ticked.
- I only receive a game as it was when I chose it: never one whose description has changed since, or another that's listed in its place. A tick that I copy from a closed round only goes to its owner's new listing of that game, described as it was.
- Copying a want list never removes a tick, and changes nothing but the list that I copy to.
- Nothing that I do puts a title of mine into a second open round.
- Editing a listing never puts a copy back on offer.
- Once a round has closed, its games, its want lists, its groups and its trades never change, and it never reopens.
- Nobody else can list a game in my name, edit my game or change my want lists or groups.
- Nothing that anyone types can add a line to my mailed note, or reverse the app's own words in it.
- Only a game's sender can say that it was sent, and only its recipient that it arrived.

Privacy:
- Nobody else can see my want lists, not even an admin, and not even after the round has closed. Organizers get no count of ticks and no preview of the result. What the result implies about a tick is no leak.
- Nobody else can see my groups, or tell that I have any, on the same terms.
- Nobody else can copy from or to my want lists, or tell that I have copied one.
- My address is only shown to someone who has to send me a game, and only until I say that it has arrived.
- Unless I'm an organizer, I'm only told that someone is disabled while a game that I have to send them, or expect from them, hasn't arrived.

Upgrades:
- Everything that an earlier release saved still opens, and its open rounds can still close.

## Other rules
- Anyone with an email address may join, and calls aren't rate limited. Organizers disable those they don't trust. A disabled account's games stay on show, and can be ticked, until an organizer takes each out.
- Moving the most games comes first, so one collector may trade several games while another trades none. Someone who accepts two copies of a game, on different lists, may get both, unless they're in one group. Each list where that could happen has a warning.
- A round's closing day is a plan. The round stays open until an organizer closes it, which they may do early.
- If a round runs out of memory or time as it closes, the organizer is told that it's too large and still open, with no count of ticks. Ticks have no limit.
- A round can't be planned to close on a day that has passed.
- A round's title and notes can be edited after it closes. It can only be deleted while it's open and has no games, and everyone's groups in it go too.
- Several rounds can be open at once.
- Two titles, or two names of people or of groups, are the same if they differ only in capitals, accents or the amount of space around words.
- Listing or retitling a game is refused if its owner has that title in another open round, and the refusal names that round. Copies within one round are allowed. Double listings that an earlier release saved stay, and can be edited or removed, but can't be added to.
- Joining, inviting and renaming refuse a name that another account has, even an invited or disabled one. Namesakes that an earlier release saved keep their names, and can change their capitals, accents and address.
- Asking for a code to join is refused if the name is taken, so a visitor can tell that it is. It doesn't reserve the name: whoever brings a code first gets it, and the other can use their code with another name.
- A new ADMIN_EMAIL's admin is called Admin, or else the first of Admin 2, Admin 3 and so on that's free.
- A collector can list up to 100 games in a round.
- Any edit to a game voids everyone's ticks on it. Their want lists say so, and they can tick it again. The game's own want list stays.
- Taking a game out removes its want list, and it leaves everyone else's lists and groups.
- A collector can have 100 groups in a round, each with a different one-line name of up to 100 characters. A new group needs a game, but one that becomes empty stays, with its ticks.
- A group holds other people's games from its round, and a game is in at most one of a collector's groups. They can make groups before they've listed a game.
- Putting a game in a group removes its single ticks, even voided ones, and it can't be ticked or unticked singly while it's there. Taking it out, or deleting the group, leaves it unticked on every list.
- A new group starts ticked on just those lists where all of its games had ticks that counted. Before saving a new group, or putting a game in one, the page names each list that will lose or gain a game. A voided tick is no loss.
- An edit voids a game's place in a group. It stays there, marked as edited, until it's accepted again or taken out. Putting in or accepting a game is refused if it has been edited since it was shown or chosen.
- A copy never joins a group by itself. While the round is open, the page points out other people's ungrouped copies of the titles that a group's games have now. The group's name plays no part in that.
- A ticked group counts as one tick, however many games it has. A search finds a group by its name or by any of its games, and a filter by any of its games.
- A list in an open round can copy from its owner's other lists in that round, which brings their games and groups, or from one in a closed round, which brings single ticks on ungrouped games that didn't trade there and are listed again. It happens once, and links nothing. Only a trade in that closed round counts, and not one in a round since.
- A voided tick isn't copied, and counts as one that couldn't be. A list that has only those isn't offered. A tick that's copied onto a voided one replaces it, and counts as added. Games that were taken out, and deleted groups, aren't counted at all.
- A tick from a closed round doesn't carry to a game that's listed again with another kind, condition or notes, and counts as one that couldn't be copied.
- A tick from a closed round is copied to one listing at most. Among an owner's copies that are described alike, it goes to one that the list already accepts, or else to the oldest that's in no group.
- A tick from a closed round was here already if this list accepts its owner's new listing of that title, singly or through a group, however it's described now. Each listing stands for one such tick.
- Where a collector listed a title twice in a round, each list that's offered for copying gives its copy's number, condition and notes.
- Ticks aren't ranked. Where several sets of trades move equally many games, chance picks one. Each has a chance, though their odds may differ.
- The games of a collector whose account is disabled when the round closes don't trade.
- Everyone else who listed a game is mailed their note, even if nothing of theirs traded. The mail has no addresses. If they listed a title twice, it gives the condition and notes of the copy to send.
- The mail begins by saying how many games there are to send, even if that's 0. A run of blank characters shows there as one space at most, and direction controls are left out. The page shows what was typed.
- On the page, a note marks each sender or recipient whose account is disabled now, until that game has arrived. It also says to ask an organizer first, unless my side of that swap is marked as sent or arrived. Disabling someone after closing changes no trade, address, mark or mail.
- An address is optional, and collectors who have games are reminded to give one.
- A mark of sent or arrived can be taken back. Everyone who is signed in can see how far each game has got.
- Every copy that didn't trade is offered for listing again, oldest first, with its condition and notes where a title repeats among the offers. Each listing of that title by its owner, in a round that's still open or closed later, uses up one such copy: the oldest with the same condition and notes, or else the oldest. Taking that listing out brings the copy back, and no edit does, or swaps it for another.
- Retitling a listing uses up a copy of its new title too, by the same rule, but a listing never uses up two of one title. A listing that an earlier release saved counts as it was last described there.
- When a listing is taken out, its owner's other listings of that title are matched with the copies afresh. One keeps the copy that it has if a listing of that title has been edited since it took it.
- Each different copy that's pressed in "List one again" is listed, even before the last is answered, or else a message names it and stays until it's dismissed. A copy that's on its way is shown as busy, and pressing it again does nothing.
