# The Family Papers Draw

A lottery among cousins for the keeping of a family's letters, portraits and heirlooms. The historian records the tree and the items. Relatives confirm their descent, rank what they'd care for in private, and trace their chance down from the shared ancestors. While entries are open, they see what she changes, and have three days to object to a *weighty change*, such as moving someone or adding an item. When entries close, the server draws once and publishes a register of keepers, who have 21 days to accept or decline their items, and answer requests for copies. From her desk, the historian can give a keeper a later date to answer by. Each original is then followed until its keeper confirms that it has arrived. One server holds one family's draw. NOTES.md has the rules.

    ADMIN_EMAIL=you@example.com ADMIN_PASSWORD=a-long-password stet run --watch

Open http://127.0.0.1:8081 and sign in with those, as the historian. Mail is printed, and not sent. `stet test --scripts` runs the tests, which need Node 22.15 or later, Chromium and Python 3.

## How the draw is made, and checked
1. When entries open, the server picks a secret *seed* and publishes its SHA-256, the *seal*. Relatives who have a place are mailed it, and each browser that's shown it keeps a copy.
2. Each turn goes down from the shared ancestors. At a fork, lines that have had more turns sit out, and the one with the lowest *ticket* is taken. That's the SHA-256 of a text such as `SEED/3/1.4.9`, for turn 3 and the line through persons 1, 4 and 9.
3. Whoever is reached gets the highest item that's left on their list. When nothing that anyone wants is left, those not yet drawn are drawn as reserves.
4. The seed is then published. A relative's browser makes the draw again from it, and checks that each entrant was in it once, through a line of the tree. An entrant's also checks that they were in it, and that their ranking was followed, going by the ranking and the line that the server has for them. site/public/check_draw.py checks the order with no code from the site, but doesn't have the tree or the register.
5. The browser also checks that each item in the register went to its winner, and on down the record if it was declined or not answered, and an entrant's that they weren't passed over. It goes by the names that the register shows, so it can't tell namesakes apart. It takes the server's word that someone declined, accepted or didn't answer, and doesn't check the keepers that other screens show.

Whoever can read the server's disk can read the seed and the rankings, and whoever can read its mail can reset a password. So have someone with no stake in the draw run it.

## What's proved
The proofs are about what the server saves and answers. They cover calls that return, and trust Stet's store and sign-in, including who is a historian. They don't cover rows that were put on the disk in some other way. What the screens show, that mail is sent, and that the draw and lapses happen on time are only tested.

**Before the draw** (src/rules.stet, which every saved change has to pass).
- Only a historian changes the tree, the items, the closing time or who has which place. A removed item's number is never given to another.
- Nobody confirms a descent, changes a ranking or writes a message for someone else. Only a historian renames someone else, or erases a message.
- While someone has their place, nobody else undoes their confirmation, and they can't be removed from the tree.
- Entries open with at least 72 hours to run. If the closing time is brought forward, it's still at least 72 hours away, unless there are as many entrants as places. Then entries can close at once, even if they've only just opened.
- While entries are open, each change to a person, an item, its photograph or who has a place goes on the list of changes. So does disabling an account that has a place (src/people.stet). The list keeps the old and new details of a person or an item.
- Only a historian adds to that list, under her own account and with the true time. Nothing on it is altered or erased. Its wording, and the names that it gives, are only tested.
- The small copy of a photograph that lists show changes only when the photograph does.
- Entries never close within 72 hours of a weighty change.
- Once entries close, the tree, the items, the confirmed descents, the rankings and the closing time don't change.

**The draw** (src/rules.stet, src/state.stet, src/access.stet and share/), for any seed, entrants and rankings.
- The seal fits the seed, neither ever changes, and that's the seed which is published.
- The draw isn't made before entries close, or twice. Its record is just what the seed and the entrants' rankings give, and never changes.
- Everyone who has confirmed their descent and ranked is in it, and nobody else. Each has their own ranking, less any items that were removed.
- Each enters through one line: the one that they confirmed, if that's still in the tree. If it isn't, they get a line that keeps the ancestors whom they confirmed for as many generations up as any does.
- No item is given twice. Each winner gets the highest item that's left on their list, nobody passes while something on theirs is left, and nothing that anyone ranked is left over.
- Nobody wins while a line with fewer turns, at any fork above them, has someone who still wants something.
- At each fork, a turn goes to the lowest ticket among the lines with the fewest turns. A line has one ticket, however many entrants it has. How a ticket is worked out is only tested.
- Every entrant is drawn, and reserves come last.
- A traced chance goes all the way down to its entrant, and at each fork is divided by the number of lines with someone taking part. That it's their real chance of being drawn first is only tested.

**Keepers and deadlines** (src/rules.stet, src/custody.stet, src/time_limit.stet).
- An item's first keeper is whoever won it in the record, and an item that nobody won has none.
- Only its keeper accepts or declines an item, and only before their deadline. One who has accepted can give it up later.
- The only other way to lose an item is for it to *lapse*, unanswered. It can't lapse before the end of the keeper's 21 days, before the date that the historian last set for it, or while their account is disabled. When the server lapses items, it takes every one that's due.
- The 21 days start when the item comes to its keeper, and afresh when their account is enabled. In a draw that's older than the time limit, they start when the limit did. Nobody else can backdate that start. That the keeper's own actions don't move it is only tested.
- Only a historian sets a deadline. It's in the future, at most 90 days away, and no sooner than the end of the keeper's 21 days. The keeper isn't disabled, and the item is unanswered and not yet overdue.
- A keeper's deadline is never brought forward to less than seven days away. The earliest time that a refusal gives is only tested.
- Her date covers everything that the chosen keeper can still answer. It changes no other keeper's deadline, and doesn't pass on with an item.
- The deadline that's worked out for the screens and the mail is the one that these rules go by.
- An item that's declined or lapses passes to the next person drawn who ranked it and hasn't had it. They have yet to accept it. It's left with no keeper only if there's no such person. It's saved whether it was declined or lapsed.

**Handovers and copies** (src/rules.stet). Here the historians count as one, so any of them can act for the rest.
- Each original has one *holder*. That changes only when its *recipient* confirms that it has arrived, and they become the holder. The recipient is a keeper who has accepted, or the historian if there's no keeper left.
- Only the holder marks an original as sent, or takes that back, and only while it has a recipient. An accepted item doesn't pass on while it's marked.
- Only the recipient writes the delivery note, and only the holder writes the sender's note. Both are erased from the saved rows when the item arrives or passes on.
- Only an item's keeper, or the historian if it has none, answers a request for a copy, and only while it's waiting. Only the asker makes, rewords or withdraws one.
- When an item passes on, its answered requests are erased. Waiting ones are kept, apart from the new keeper's own.

**Privacy** (src/privacy.stet, src/access.stet).
- What an entrant has ranked makes no difference to what anyone else is told by the server, or to what their actions save. There are two exceptions: **the draw's record, which can give away some or all of a ranking,** and who a declined or lapsed item goes to. The family also sees who has entered.
- A ranking makes no difference to which items lapse, and each goes to whoever a decline would have given it to.
- Until the draw publishes the seed, nothing that a screen fetches depends on it, apart from the seal.
- The list of requests for copies that's fetched for someone has only their own, and those for items that they keep. That no other reply gives one away is only tested.
- A handover's notes are opened only for its recipient and its holder. That they then reach no mail, and nobody else's reply, is only tested.

The proofs about rankings and the seed go through a list of calls that's kept by hand. It leaves out inviting, joining, signing in, passwords and fetching a photograph or its small copy. Of the mail, it covers only which changes go in someone's mail about changes. Nothing checks what timing gives away.

The compiler also checks that only three functions and the rules open a ranking, the sealed seed or a note. Everyone's rankings are opened only to make the draw, to pass an item on, and by the rules. Notes are opened only by the four calls that show or write them.

## What's checked at run time
That the tree has one top, no loops and at most twelve generations is checked at every change, and isn't proved.

## What's only tested
- Tickets and the seal are the SHA-256 that's described above. Over many seeds, each person is drawn first as often as their trace says, and branches come in each order equally often.
- The fan's chances add up to the whole, and the numbering of rounds.
- Each weighty change is mailed to everyone with a place, within the hour and at most hourly, through restarts and outages. A repeated request for a copy mails its keeper at most once a day. A save that changes nothing isn't listed.
- Waiting mail goes within an hour of the relay's return, after outages of up to 60 days. A refused mail is tried daily, and holds up nobody else's. Whatever is done to a relative's account and place, their mail is right about their place and the closing time.
- Lists show only small copies, of at most 50 KB, and only the family can fetch one.
- The draw does get made, and valid requests are accepted. The time to object, entering, withdrawing, accepting, declining, requests for copies and the register are compared with a plain model.
- An overdue item lapses within a minute, and once, through crashes and outages. Deadlines, including those that the historian sets, reminders, handovers, the desk and their mail are compared with a plain model. The deadline that's shown is still the one that counts after a restart, or a crash while it's being set. Items that fall due together share their mail. A draw that was saved before the time limit keeps its keepers.
- Visitors and newcomers aren't told who has an original. An erased note is gone from the server's files within three days, though not from a backup.
- The draw, declines, lapses and the mail give no more of a ranking away. No reply gives away a request for a copy or an email address.
- Newcomers, visitors and disabled accounts are kept out. Every route is tried before the draw and after it, apart from sixteen that work only at one of those times, and have to refuse everyone at the other. Generated requests look for a panic.
- The screens, the mail, a mail relay that fails, crashes during the draw, lost replies and people acting at once. A script runs a draw of forty cousins and 150 photographed items on the built server, checks it with check_draw.py, sets every keeper's deadline, and hands everything over.
- The two checks of the draw. The page's is tried against a server that changes who is in the record or edits the register, and check_draw.py against every short record for a small family.

## Limits
- A request for a copy outlasts its asker's place. If that's taken back, the keeper still sees it as a relative's request.
- A historian who was invited without a place is listed as "Guest", in the list of changes and its mail.
- A branch can be added at the last minute. That's listed, but not mailed, and doesn't delay the closing.
- Disabling someone before entries open, or after they close, isn't listed or mailed.
- Time to answer runs while the server is down.
- The historian's browser makes each photograph's small copy, and the server can't check that it shows the same thing.

## The code
- share/ has the tree, the chances and the draw, as plain functions that the server and the page both use.
- src/ is the server. Start with state.stet, rules.stet and access.stet. changes.stet keeps the list of changes, and digests.stet mails it. After the draw, custody.stet says who keeps an item, time_limit.stet sets and watches the deadlines, and handover.stet follows the originals. The scenes in its .tests files share the family in hales.tests.
- site/ is the page. It uses Stet's data table, tree view, sortable list, zoomable picture, uploads, dialogs, menus, tabs, toasts and combobox. The fan is drawn by hand, since there's no part for charts. It isn't in a zoomable frame, because the tree below it has the same figures as text.

## Putting it online
For a hosting service, run `stet release --verify --target x86_64-linux-gnu` and then `stet deploy docker`, which adds a Dockerfile and out/backup. Ship everything in out/, and give it these settings. `stet doc DEPLOY BACKUPS` has the rest.
- HOST=0.0.0.0 serves other machines, and PORT is 8080 by default. HOSTS lists the names that people call it by, separated by commas, such as notes.example.com or a router's nas.lan or nas.fritz.box. The server refuses any other, apart from an address or a local name such as localhost.
- STET_BEHIND_PROXY=https says that a proxy in front of it handles TLS. With no proxy, as on a local network, set it to `none`. Passwords and cookies then travel unencrypted.
- DATA is the folder that it saves in, which has to be on a disk that lasts. After the first start, set DATA_THERE=1, so that it won't start empty if that disk is missing. Back it up with `out/backup --from FOLDER --to NEW_FOLDER`, and never with cp.
- ADMIN_EMAIL and ADMIN_PASSWORD add the historian. Use an address that's hers, since its mail can reset the password, and have her change that password. If no historian can sign in, a new address adds another. She can make others historians too, and any of them can demote or disable the rest.
- SMTP is the mail relay's HOST:PORT, and SMTP_LOGIN is user:password@HOST if it needs a login. MAIL_FROM is the sender's address, and SITE_URL is where a mail's links lead.
