# Notes

## Open questions
- **Should someone be mailed when their invitation is withdrawn, if it came with a place?** For now, no. That takes the place back, but they never had a password or entered, their address is erased with the account, and it may have been mistyped.

## Rules that always hold
Who may see and do what:
- **A visitor** sees the register, and nothing else. It gives each item's title, kind, date and standing, and the names of its keeper and of anyone who declined it or didn't answer, in order, saying which.
- **A newcomer** has an account but no place in the tree. They can also write to the historian.
- **A relative** has been given a place in the tree. They see the tree, the items, who is taking part, everyone's chance, the list of changes, the record of the draw, who has each original and whether it's on its way. They confirm their own descent, rank items, accept or decline what they're drawn for, and ask for copies.
- **The historian** sees what a relative does, and everyone's email address. Only she records the tree and the items, gives out places, and sets the closing time or a keeper's deadline. She may take a place and enter like anyone else. In a handover, the historians count as one.
- **Whoever runs the server** is trusted, as README.md says. They can read the seed and the rankings.

Before the draw:
- Everyone in the tree descends from the shared ancestors, and nobody is their own ancestor.
- A place in the tree has at most one account, and an account has at most one place.
- Nobody confirms a descent or changes a ranking for someone else.
- Nobody is shown someone else's ranking, not even the historian. The draw's turns stay visible, though they can give away some or all of one, and the ranking screen warns of that.
- Chances divide equally at each fork, among the lines that have someone taking part.
- A cousin who descends through two lines enters once, through the line that they choose.
- The seed that decides the draw is sealed when entries open. It never changes, and nobody is shown it before the draw.
- Entries open with at least 72 hours to run.
- While entries are open, these are *weighty changes*: editing or removing a person; adding, editing or removing an item, or setting its photograph; taking back a place, also by withdrawing an invitation; and disabling an account that has a place. A save that changes nothing isn't one.
- Entries never close less than 72 hours after a weighty change, by any route. Closing at once is refused until then, and says when it will be possible. With less than 72 hours left, a weighty change is refused until the closing time is put back. Adding a person, giving a place or opening entries delays nothing, and entries don't wait for mail.
- Every weighty change is on the list of changes, and so is each person added and place given while entries were open. Nobody can alter or erase what's there. It has no email addresses, and stays after the draw.
- Everyone with a place is mailed about each weighty change within an hour, and nobody gets more than one such mail an hour. Someone who is disabled while entries are open is mailed that.
- Neither the list of changes nor its mail depends on what anyone ranked.
- Once entries close, the tree, the items, the confirmed descents, the rankings and the closing time never change.

The draw, and after:
- The draw is made once, and not before entries close. Nobody can draw again or change its record.
- The seed that's published is the one that was sealed, and the record is the draw that it gives.
- At every fork, a line that has won sits out until the other lines there have had a turn. So a branch of one has a turn in every round, for as long as its list lasts.
- Whoever is drawn gets the highest item on their list that's left. Nobody gets an item that they didn't rank.
- Each item has at most one keeper. The first is whoever won it, and only its keeper can accept or decline it.
- A keeper loses an item only by declining it, giving it up, or leaving it unanswered for their full 21 days. The historian can't hurry that.
- The 21 days run from when the item comes to them. Their *deadline* is the end of those, or a later date that the historian has set. From the deadline, accepting and declining are refused, and the item *lapses*, within a minute or once the server is back.
- The historian's date covers everything that one keeper has yet to answer when she sets it. It changes no other keeper's deadline, doesn't pass on with an item, and doesn't cover one that reaches them later.
- She can set it again until it has passed. She's refused, and told why, for a time that has passed or is more than 90 days away, and for a keeper who is disabled or has nothing to answer.
- A keeper's deadline is never brought forward to less than seven days away, or to before the end of their 21 days, for any item that her date covers. She's refused, and told the earliest time that she can set. A deadline can be put back however near it is.
- The deadline that a keeper is shown is the one that counts, through restarts too.
- Nothing lapses while its keeper's account is disabled. Enabling it starts the 21 days afresh, and they have until the end of those or her date, whichever is later.
- A lapse shows no more of anyone's ranking than a decline does.
- An item that's declined or lapses passes to the next person drawn who ranked it, and never returns to an earlier keeper.
- A relative's browser checks the register against the record, and a failure names the item. Each item's first keeper is its winner, and one that nobody won has none. Those who declined it or didn't answer, and then its keeper, come in the record's order of passing on, with nobody twice. An entrant's also checks that they weren't passed over for an item that they ranked.
- A request for a copy is seen only by whoever asked and the item's keeper, or the historian if it has none. Only they answer it, once, and only the asker withdraws it.

Handing over:
- Each original is with exactly one *holder*, starting with the historian. That changes only when its *recipient* confirms that it has arrived, marked as sent or not, which is final.
- The recipient is a keeper who has accepted and doesn't have the original. If no keeper is left and the original is away, it's the historian.
- Only the holder marks an original as sent, or takes the mark back, and only while it has a recipient. An item can't be given up while it's marked.
- The recipient can write a delivery note, and the holder a note with the mark, each of up to 1,000 characters. Only those two ever see them, and no mail quotes them. Both are erased when the item arrives or passes on.

Photographs:
- No list of items fetches a full-size photograph. It shows a *small copy* of at most 50 KB, or the drawing of the item's kind if there's none.
- Only the family sees a small copy, and it changes only when its photograph does.

Mail, apart from invitations, codes to join and password resets:
- However long the relay is down, waiting mail goes within an hour of its return, unless it's no longer true.
- A mail that the relay refuses is tried again at least daily, for at least a week, and holds up nobody else's.
- Neither an outage nor being disabled loses anyone the mail about their place or the closing time.
- Someone whose place is taken back is mailed that they're out of the draw, disabled or not. While they have no place, no mail tells them that they're in it.
- Everyone with a place is mailed the closing time, disabled or not. If they're enabled while entries are open, they get one mail saying that they can sign in again, with the closing time.

## Other rules that people will notice
- A newcomer doesn't pick themselves from the tree, since it has living people's parentage. They write to the historian, or she invites them straight to their place. Giving a place erases their message, so she's stopped if it has just changed.
- The tree has up to twelve generations, counting the shared ancestors. Those who married in aren't recorded.
- Someone can't be removed from the tree while they have children in it, or an account.
- Ranking an item enters you, and removing your last one withdraws you. The family sees who has entered.
- A parent who enters counts as one line beside each child's line.
- If the historian corrects your line after you've confirmed it, you stay in the draw through the corrected one, and your home screen asks you to check it. If you have several, that's the one which keeps the nearest of the ancestors that you confirmed, or else your first parent's.
- An item that's removed from the catalog drops out of every ranking. Someone whose list is emptied that way still counts as an entrant, or the historian would learn what they had ranked.
- Taking back a place takes its holder out of the draw. Their ranking counts again if they confirm another. Disabling an account stops it from signing in, and leaves it in the draw. It's then mailed only about that, its place, the closing time and weighty changes. Someone with no place isn't mailed when they're enabled.
- The list of changes calls people by the names that they had at the time. If a historian's name has an @ in it, she's listed as "A historian". Enabling an account and changing a role aren't listed.
- Mail about weighty changes goes ten minutes after the first, or an hour after the last such mail. The hour between mails comes first, so a change that just misses one can be late by the moment that it takes to send. A mail outage delays it, and a crash while it's being sent can repeat it.
- That mail also goes to a disabled account that has a place, and someone who is placed later is sent the changes that they missed. It leaves out items' stories.
- Uploading an item's photograph again, byte for byte, changes nothing. The list of changes keeps no replaced photograph.
- The closing time can be put back freely, or brought forward with three days' notice. Entries can be closed at once only when everyone with a place has entered, and the last weighty change is three days old.
- Everyone with a place is mailed the closing time and the seal: when entries open, when that time changes, or when they're placed. A delayed mail about a place or the closing time is dropped if it's no longer true. One that's delayed past the closing time says that entries have closed.
- A refused mail is tried about every ten minutes, for as long as it's true, even if the address doesn't exist. Invitations, codes to join and password resets are given up after three days at most, or once they're refused.
- If nobody has entered by the closing time, the draw is empty, and still final.
- If the person drawn has nothing left on their list, their line keeps its turn.
- A declined item goes on down the record from the turn in which it was won, through the reserves, and then round to the beginning. That doesn't count as a turn, and the one who declined gets nothing in its place.
- A keeper who has accepted can give the item up later, and it passes on in the same way. The register says that they declined it. If they have the original, it stays with them until its next recipient confirms it.
- A keeper's home screen gives their deadline in their own time zone, and mail gives it in GMT. They're mailed it when an item comes to them, their account is enabled or the historian changes it. They're reminded once, seven days before it, unless it was already that close when she set it. No reminder comes for a deadline that was replaced. A delayed mail leaves out what they no longer have to answer by that deadline, and is dropped if that's everything.
- Time to answer runs while the mail relay or the server is down.
- Setting the same time again mails a keeper only if that changes a deadline, as when they've had a new item since.
- The historian can't set a deadline for an item that's overdue, even in the moment before it lapses. A historian who is a keeper can set her own.
- Items with the very same deadline share a reminder. Items that lapse together share one mail to whoever lost them, and one to whoever gets them, for whom they then have the same deadline.
- In a draw that was made before there was a time limit, every original is with the historian. Anyone yet to answer has 21 days from this version's first start, and is mailed the deadline.
- A handover has no time limit, and nobody can confirm for its recipient. It stays on the desk, as does an item whose keeper stays disabled.
- The holder is mailed when an original gets a recipient, so the historian is mailed at each acceptance of one that she has. The recipient is mailed the first time that it's marked as sent, even if the mark is then taken back. Taking it back erases the sender's note.
- On the historian's desk, an original that's returning to her counts as to be sent, or on the way.
- A historian who is drawn for an item confirms its arrival like anyone else, and then has it as a relative.
- An item with no keeper remains with the historian, who answers requests for copies of it. She's mailed if one that was declined or lapsed comes back to her.
- Any relative can ask for a copy, whether or not they ranked the item. That includes one who is given a place after the draw. They're shown if whoever answers doesn't have the original yet.
- If a waiting request for a copy is withdrawn and made again within 24 hours of the last mail about it, the same keeper isn't mailed again. No request is refused for that. One that follows an answer, or finds a new keeper, is mailed at once. For an item that has none, the historians count as one keeper.
- When an item passes on, requests that are waiting go with it, and those that were answered are erased. So is the new keeper's own. If it comes back to the historian, her own is no longer shown to her as waiting.
- A photograph can be up to 8 MB. The item's own screen shows it as it was uploaded, including any location that the camera saved in it. The historian is told so where she uploads one.
- The historian's browser makes the small copy as she uploads a photograph. One that it can't read has none, and nor does one from before there were small copies. Uploading the same file again doesn't add one.
