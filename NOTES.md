# Notes

## Open questions
None.

## Rules that must always hold
Who may see and do what:
- A **visitor** can only join, sign in or reset a password.
- A **collector** sees every round, its games and, once it has closed, its loops. They list their own games, and tick what they'd accept for each, singly or through private groups that each mean "at most one of these".
- An **organizer** is a collector who can also start, edit and close any round, take a game out of an open one, and invite or disable collectors.
- An **admin** is an organizer who also gives out roles.
- Nobody can take a name that someone else has.
- Nobody else can list a game in my name, edit my game, or change my want lists or groups.
- Only a game's sender can say that it was sent, and only its recipient that it arrived.

Trading:
- I give up a game only if I receive one that I accepted for it, by a single tick or through a group that's ticked on its list.
- I never receive two games from one of my groups.
- Every traded game has one sender and one recipient, and they're different people.
- Closing a round moves as many games as the want lists and groups allow, however it comes to close. A group is never counted as a game.
- A round of up to 2,000 games closes, whatever is ticked.
- I only receive a game as it was when I chose it: never one whose description has changed since, or another that's listed in its place. A tick that I copy from a closed round only goes to its owner's new listing of that game, described as it was.
- Copying a want list never removes a tick, and changes nothing but the list that I copy to.
- Nothing that I do puts a title of mine into a second open round.
- Editing a listing never puts a copy back on offer.
- Once a round has closed, its games, its want lists, its groups and its trades never change, and it never reopens.
- Nothing that anyone types can add a line to my mailed note, or reverse the app's own words in it.

Privacy:
- Nobody else can see my want lists or groups, not even an admin, and not even after the round has closed. Nor can they copy from or to a list of mine, or tell from the app that I have a group or have copied a list. Organizers get no count of ticks and no preview of the result. What the result implies about a tick is no leak.
- My address is only shown to someone who has to send me a game, and only until I say that it has arrived.
- Unless I'm an organizer, I'm only told that someone is disabled while a game that I have to send them, or expect from them, hasn't arrived.

Upgrades:
- Everything that an earlier release saved still opens, and its open rounds can still close.

## Other rules
These are the ones that neither SPEC.md nor README.md gives.

People:
- Two names of people or of groups, or two titles, are the same if they differ only in capitals, accents or the amount of space around words.
- An invited or disabled account's name counts as taken. Namesakes that an earlier release saved keep their names, and can change their capitals, accents and address.
- Asking for a code to join is refused if the name is taken, so a visitor can tell that it is. It doesn't reserve the name: whoever brings a code first gets it, and the other can use their code with another name.
- A new ADMIN_EMAIL's admin is called Admin, or else the first of Admin 2, Admin 3 and so on that's free.
- A disabled account's games stay on show, and can be ticked, until an organizer takes each out.
- An address is optional, and collectors who have games are reminded to give one.

Rounds and games:
- A round can't be planned to close on a day that has passed.
- A round's title and notes can be edited after it closes, but a closed round can't be deleted.
- A collector can list up to 100 games in a round, and several can have one title.
- Listing or retitling a game is refused if its owner has that title in another open round, and the refusal names that round. Double listings that an earlier release saved stay, and can be edited or removed, but can't be added to.
- Any edit to a game *voids* everyone's ticks on it, and its place in their groups. It's marked there as edited until they accept it again or drop it. The game's own want list stays.
- A game that's taken out leaves everyone's lists and groups.

Groups:
- A collector can have 100 groups in a round, even before they've listed a game. Each has a different one-line name of up to 100 characters. A new group needs a game, but one that becomes empty stays, with its ticks.
- Putting a game in a group removes its single ticks, even voided ones, though the page doesn't call a voided tick a loss. A new group starts ticked on just those lists where all of its games had ticks that counted. Deleting a group leaves its games unticked on every list.
- While the round is open, the page points out other people's ungrouped copies of the titles that a group's games have now. The group's name plays no part in that.
- A ticked group counts as one tick, however many games it has. A search finds a group by its name or by any of its games, and a filter by any of its games.

Copying:
- A list that has only voided ticks isn't offered. Where a collector listed a title twice in a round, each list that's offered gives its copy's number, condition and notes.
- A tick from a closed round goes to one listing at most. Among an owner's copies that are described alike, it goes to one that the list already accepts, or else to the oldest that's in no group. Only a trade in that closed round stops it, and not one in a round since.
- A tick counts as added even if it replaces a voided one. It counts as one that couldn't be copied if it's voided or doesn't carry, unless the list has it already. For a closed round's tick, the list has it if it accepts that owner's new listing of the title, singly or through a group, however it's described now, and each listing stands for one such tick. Games that were taken out, and deleted groups, aren't counted at all.

Closing and notes:
- Moving the most games comes first, so one collector may trade several games while another trades none. Ticks aren't ranked. Where several sets of trades move equally many games, chance picks one, though their odds may differ.
- Everyone who listed a game and isn't disabled is mailed their note, even if nothing of theirs traded. The mail has no addresses, and gives its count of games to send even if that's 0. If they listed a title twice, it gives the condition and notes of the copy to send.
- A mark of sent or arrived can be taken back.

"List one again":
- Copies are offered oldest first, with their condition and notes where a title repeats among the offers.
- A listing uses up one copy of each title that it's given, from a round that closed before its own: the oldest with the same condition and notes, or else the oldest. No edit swaps that copy for another. A listing that an earlier release saved counts as it was last described there.
- When a listing is taken out, its owner's other listings of that title are matched with the copies afresh. One keeps the copy that it has if a listing of that title has been edited since it took it.
- Each different copy that's pressed is listed, even before the last is answered, or else a message names it and stays until it's dismissed. A copy that's on its way is shown as busy, and pressing it again does nothing.
