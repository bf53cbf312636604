# Notes

## Rules that always hold
Who may see and do what:
- **A visitor** sees only the register. It gives each item's title, kind, date and standing, and names its keeper and, in order, anyone who declined it or didn't answer, saying which.
- **A newcomer** has an account but no place in the tree. They can also write to the historian.
- **A relative** has a place. They see the tree, the items, who is taking part, everyone's chance, the list of changes, the record of the draw, and where each original is. Only they confirm their own descent and change their own ranking.
- **The historian** sees what a relative does, and everyone's email address. Only she records the tree and the items, gives out places, erases messages, and sets the closing time or a keeper's deadline. She may take a place and enter like anyone else. For handovers and copies, the historians count as one.
- **Rankings are private,** even from the historian. Only the draw's record and who an item passes to may give some of one away, and the ranking screen warns of that. A lapse shows no more than a decline does.

Before the draw:
- Everyone in the tree descends from the shared ancestors, and nobody is their own ancestor. A place has at most one account, and an account has at most one place. A removed item's number is never given to another.
- Entries open with at least 72 hours to run. The closing time can be put back freely, but brought forward only with 72 hours' notice, unless everyone with a place has entered. Then entries can be closed at once.
- While entries are open, these are *weighty changes*: editing or removing a person; adding, editing or removing an item, or setting its photograph; taking back a place, also by withdrawing an invitation; and disabling an account that has a place. A save that changes nothing isn't one.
- Entries never close within 72 hours of a weighty change, and nothing else delays them, not even mail. Closing sooner is refused with the earliest time. With less than 72 hours left, a weighty change is refused until the closing time is put back.
- The list of changes has every weighty change, and each person added and place given while entries were open. Each entry says who made it and when, with the old and new details. Nobody can alter or erase the list, it has no email addresses, and it stays after the draw.
- Once entries close, the tree, the items, the confirmed descents, the rankings and the closing time never change.

The draw:
- The seed is sealed when entries open, never changes, and is shown to nobody before the draw. The draw is made once, after entries close, and its record is what that seed gives.
- Each entrant enters once, and a cousin with two lines chooses which. At each fork, chances divide equally among the lines with someone taking part, and a line that has won sits out until the others have had a turn.
- Whoever is drawn gets the highest item that's left on their list. Nobody gets an item that they didn't rank.
- A relative's browser checks the record, and the register against it, as README.md says. A failure names the item.

Keepers:
- Each item has at most one *keeper*, who is at first its winner. Only the keeper accepts or declines it. They lose it only by declining it, giving it up later, or letting it *lapse*. It then passes to the next person drawn who ranked it, and never back to an earlier keeper.
- A keeper's *deadline* is 21 days after the item came to them or their account was last enabled, or the historian's date if that's later. The one that they're shown is the one that counts, even if their mail is delayed. From then on their answer is refused, and the item lapses within a minute, or once the server is back. Nothing lapses while its keeper is disabled.
- The historian's date covers all that one keeper can still answer when she sets it, and nothing else. It doesn't pass on with an item. It's in the future and at most 90 days away, never cuts the 21 days short, and never brings a deadline forward to less than seven days away. She can set it again until it has passed, but not for a keeper who is disabled or has nothing left to answer. A refusal says why, and gives the earliest time if hers is too soon.
- A request for a copy is seen only by whoever asked and the item's keeper, or the historian if it has none. Only the keeper, or then the historian, answers it, once. Only the asker withdraws it.

Originals and photographs:
- Each original has one *holder*, who is at first the historian. That changes only when its *recipient* confirms that it has arrived, marked as sent or not, which is final. The recipient is a keeper who has accepted and doesn't have it, or the historian if it's away and has no keeper left.
- Only the holder marks an original as sent, or takes the mark back, and only while it has a recipient. An item can't be given up while it's marked.
- The recipient can write a delivery note, and the holder a note with the mark, each of up to 1,000 characters. Only those two see them, and no mail quotes them. Both are erased when the item arrives or passes on.
- A list never fetches a full-size photograph. It shows a *small copy* of at most 50 KB, or else a drawing of the item's kind. Only the family sees either picture, and the copy changes only when its photograph does.

Mail, apart from invitations, codes to join and password resets:
- Everyone with a place is mailed each weighty change within an hour, and at most hourly. They're mailed the closing time and the seal when entries open, when that time changes, or when they're placed. Someone whose place is taken back is mailed that they're out of the draw, and no mail says otherwise while they have none.
- A disabled account can't sign in, but stays in the draw. It gets only the mail above, and that about being given a place. While entries are open, it's also mailed that it has been disabled, and if it has a place, it gets one mail with the closing time on being enabled.
- Delayed mail is never given up. It goes within an hour of the relay's return, and one that's refused is tried about every ten minutes and holds up nobody else's. A delayed mail about a place, the closing time, a deadline or an original to send is dropped if it's no longer true. Otherwise it leaves out what no longer has to be answered by that deadline, and says so if entries have closed.

## Other rules that people will notice
The tree and places:
- The tree has up to twelve generations, counting the shared ancestors. Those who married in aren't recorded. Nobody can be removed while they have children in it, or an account.
- A newcomer doesn't pick themselves from the tree, since it has living people's parentage. They write to the historian, or she invites them straight to their place.
- Writing to the historian again replaces the last message, and she's mailed only if none was waiting. Dismissing it or giving its writer a place erases it, so she's stopped if it has just changed.
- Withdrawing an invitation mails the invited person nothing, even if it came with a place.
- If the historian corrects a line that you've confirmed, you stay in the draw through the corrected one, and your home screen asks you to check it. If you have several, that's the one which keeps the nearest of the ancestors that you confirmed, or else your first parent's.
- Taking back someone's place takes them out of the draw. Their ranking counts again if they confirm another.
- The list of changes uses the names that people had at the time, and "A historian" for one whose name has an @ in it. It doesn't show a replaced photograph, an account being enabled, or a change of role.

Entering and the draw:
- Ranking an item enters you, and removing your last one withdraws you. An item that leaves the catalog drops out of every ranking, but that withdraws nobody, or the historian would learn what they had ranked.
- A parent who enters counts as one line beside each child's. If the person drawn has nothing left on their list, their line keeps its turn.
- If nobody has entered by the closing time, the draw is empty, and still final.

Keeping and handing over:
- An item passes down the record from the turn in which it was won, through the reserves, and round to the beginning. That isn't a turn, and whoever lost it gets nothing in its place. The register says that a keeper who gave it up declined it, and the original stays with its holder until the next recipient confirms it.
- An item with no keeper remains with the historian. On her desk, one that's returning to her counts as to be sent, or on the way.
- A handover has no time limit, and nobody can confirm for its recipient. It stays on the desk, as does an item whose keeper stays disabled. Taking back a mark erases the sender's note.
- A historian who is a keeper can set her own deadline. She confirms an arrival like anyone else, and then has the original as a relative.
- In a draw that was made before there was a time limit, every original is with the historian. Anyone yet to answer has 21 days from the first start with a limit, and is mailed the deadline.
- Any relative can ask for a copy, even one who didn't rank the item or was placed after the draw. They're shown if its keeper doesn't have the original yet.
- When an item passes on, waiting requests for copies go with it. Answered ones are erased, and so is the new keeper's own. If it comes back to the historian, her own is no longer shown to her as waiting.

Photographs:
- A photograph can be up to 8 MB. Its item's screen shows it as it was uploaded, with any location that the camera saved in it, and the historian is told so.
- A photograph has no small copy if her browser couldn't read it, or it's from before there were any. Uploading the same file again changes nothing, so it doesn't add one.

When mail goes:
- Mail about weighty changes goes ten minutes after the first, or an hour after the last such mail, even if that makes it a moment late. It leaves out items' stories, and a crash can repeat it. Someone who is placed later is sent the changes that they missed.
- A keeper is mailed their deadline when an item comes to them, their account is enabled or the historian's date changes it. Mail gives it in GMT, and their home screen in their own time zone. They're reminded once, seven days before the deadline that counts, unless it was already that close when she set it.
- Items with the very same deadline share a reminder. Items that lapse together share one mail to whoever lost them, and one mail and one deadline for whoever gets them. The historian is mailed when an item comes back to her.
- The holder is mailed when an original gets a recipient. The recipient is mailed the first time that it's marked as sent, even if the mark is then taken back.
- A request for a copy is mailed to its keeper at once. But if it's withdrawn unanswered and made again within 24 hours of that mail, the same keeper isn't mailed again.
- Invitations, codes to join and password resets are given up after three days at most, or once they're refused.
