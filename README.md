# The Family Papers Draw

This web app decides which cousins will keep a family's original letters, portraits and heirlooms. It holds a lottery in which every branch of the family has the same standing, however many people it has.

The family's *historian* records the tree and the items, and relatives rank in private what they'd care for. When entries close, the server draws once and publishes a register of *keepers*. The app then follows each original until it reaches its keeper. One server holds one family's draw, and NOTES.md has the rules.

## Running a draw
This example has two cousins, and takes about five minutes. Start the server from this folder:

    ADMIN_EMAIL=you@example.com ADMIN_PASSWORD=a-long-password stet run

The first build takes a minute or so, and the server then prints `ready 8080`. It saves everything in data/, so stop it and remove that folder to start again from nothing.

1. **Sign in.** Open http://127.0.0.1:8080, and use that address and password. You're the historian.
2. **Record the tree.** Under Tree, press "Record the shared ancestors" and add Edith. Choose her name, and use "Add a child" to add Arthur and Rose. In the same way, give Arthur a child called Ann, and Rose one called Bo.
3. **Record the items.** Under Items, use "Record an item" to add "War letters" and "Love letters".
4. **Invite the cousins.** Under People, press "Invite a relative". Enter ann@example.com, and choose "Ann, child of Arthur" as her place. Do the same for bo@example.com and "Bo, child of Rose".
5. **Open entries.** Under Home, set "Entries close" to a week from now. Press "Open entries", and then "Open them".
6. **Find the invitations.** No mail is sent in this example. Each one is printed in the terminal where the server is running, among its other lines. Look for `mail: not sent, to "ann@example.com": "You're invited to the Family Papers Draw"`. The next line has her link, in quotes.
7. **Enter as Ann.** Open her link in a private window, so that you stay signed in as the historian in the first. Choose a password, and sign in with it as ann@example.com. Press "Confirm this line", then "Rank the items", and add both items. Sign out.
8. **Enter as Bo.** Do the same with his link.
9. **Make the draw.** As the historian, press "Close entries early" under Home, and then "Close and draw". That's offered because everyone with a place has entered.
10. **Read the register.** Open Register, which needs no account. Ann and Bo each have one item, and it's awaiting their acceptance.

Each keeper now has 21 days to accept or decline on their home screen, and the historian's shows what's left to do.

In a real draw, finish the tree and the items before you open entries. After that, a *weighty change*, such as moving someone or adding an item, is mailed to the family, and entries can't close for three days so that they can object.

## How the draw is made, and checked
1. When entries open, the server picks a secret *seed* and publishes its SHA-256, the *seal*. Relatives who have a place are mailed it, and each browser that's shown it keeps a copy.
2. Each turn goes down from the shared ancestors. At a fork, lines that have had more turns sit out, and the one with the lowest *ticket* is taken. That's the SHA-256 of a text such as `SEED/3/1.4.9`, for turn 3 and the line through persons 1, 4 and 9.
3. Whoever is reached gets the highest item that's left on their list. When nothing that anyone wants is left, those not yet drawn are drawn as reserves.
4. The seed is then published. A relative's browser makes the draw again from it, and checks that each entrant was in it once, through a line of the tree. An entrant's also checks that they were in it, and that their ranking was followed, going by the ranking and the line that the server has for them. site/public/check_draw.py checks the order with no code from the site, but doesn't have the tree or the register.
5. The browser also checks that each item in the register went to its winner, and on down the record if it was declined or not answered, and an entrant's that they weren't passed over. It goes by the names that the register shows, so it can't tell namesakes apart. It takes the server's word that someone declined, accepted or didn't answer, and doesn't check the keepers that other screens show.

Whoever can read the server's disk can read the seed and the rankings, and whoever can read its mail can reset a password. So have someone with no stake in the draw run it.

## What's proved
The compiler proves that these things hold of what the server saves and answers, whatever it's asked. The proofs cover calls that return, and they trust Stet's store and sign-in, including who is a historian. They don't cover rows that were put on the disk in some other way.

**Before the draw** (src/rules/, and src/people.stet).
- Only a historian changes the tree, the items, the closing time or who has which place. Nobody confirms a descent, changes a ranking or writes a message for someone else.
- Entries open with three days to run. They close sooner only with three days' notice, or once there are as many entrants as places. They never close within three days of a weighty change.
- While entries are open, each change to a person, an item, its photograph or a place is listed, and so is disabling an account that has a place. Nothing on that list is altered or erased.
- Once entries close, the tree, the items, the descents, the rankings and the closing time don't change.

**The draw** (src/rules/draw.stet, src/state.stet, src/access.stet and share/), for any seed, entrants and rankings.
- The draw isn't made early, or twice. Its record is just what the sealed seed and the rankings give, and it never changes.
- Everyone who has confirmed their descent and ranked is in it, through one line and with their own ranking, and nobody else is.
- At each fork, a turn goes to the lowest ticket among the lines with the fewest turns. A line has one ticket, however many entrants it has. Nobody wins while a line with fewer turns, at any fork above them, has someone who still wants something.
- Each winner gets the highest item that's left on their list. No item is given twice, and nothing that anyone ranked is left over.
- A traced chance is divided at each fork by the number of lines with someone taking part.

**After the draw** (src/rules/, src/custody.stet and src/time_limit.stet).
- An item's first keeper is whoever won it. Only its keeper accepts or declines it, and only before their deadline.
- The only other way to lose an item is for it to lapse. That can't happen before the end of the keeper's 21 days, before the historian's date, or while their account is disabled. The deadline that's worked out for the screens and the mail is the one that counts.
- Only a historian sets a deadline, and only within the limits in NOTES.md. It covers all that one keeper can still answer, and changes nobody else's.
- An item that's declined or lapses passes to the next person drawn who ranked it and hasn't had it. It has no keeper only if there's no such person.
- An original changes hands only when its recipient confirms it, and only whoever has it marks it as sent. The notes of a handover are erased from the saved rows when the item arrives or passes on.
- Only an item's keeper answers a request for a copy, or the historian if it has none. When the item passes on, only its waiting requests go with it.

**Privacy** (src/privacy.stet, src/access.stet and src/main.stet).
- What an entrant has ranked makes no difference to what anyone else is told, or to what their actions save. There are two exceptions: **the draw's record, which can give away some or all of a ranking,** and who a declined or lapsed item goes to. The family also sees who has entered.
- Until the draw publishes the seed, nothing that a screen fetches depends on it, apart from the seal.
- Someone's list of requests for copies has only their own, and those for items that they keep. A handover's notes are opened only for its sender and its recipient.

The proofs about rankings and the seed go through a list of calls that's kept by hand. It leaves out inviting, joining, signing in, passwords and fetching a picture. Of the mail, it covers only which changes go in someone's mail about changes. Nothing checks what timing gives away.

One rule isn't proved, but is checked at every change: the tree has one top, no loops and at most twelve generations.

## What's only tested
- **That things happen.** The proofs mostly say what can't. Tests show that valid requests are accepted, that the draw is made on time, and that an overdue item lapses within a minute. They compare entering, objections, deadlines, handovers and copies with plain models.
- **That the draw is fair.** Tests show that tickets and the seal are the SHA-256 that's described above, and that over many seeds each person is drawn first as often as their trace says. Both ways of checking the draw are tried against false records.
- **What people read.** The screens, the list of changes, the refusals and the mail are only tested. That includes when mail goes and who gets it, through restarts, refusals and outages of up to 60 days. Lists are tested to show only small copies of photographs.
- **The rest of privacy.** Tests try every route as a visitor, a newcomer and a disabled account. They show that mail gives away no note, and no more of a ranking than the screens do. They also look for a reply that gives away a note, a request for a copy or an email address. An erased note leaves the server's files within three days, though not a backup.
- **That a keeper can't move their own 21 days.** It's proved only that nobody else can backdate them.
- **That it survives trouble.** Tests try crashes, lost replies, people acting at once, and data and mail that earlier versions saved. A script runs a draw of forty cousins and 150 photographed items on the built server.

## Limits
- A request for a copy outlasts its asker's place. If that's taken back, the keeper still sees it as a relative's request.
- A historian who was invited without a place is listed as "Guest", in the list of changes and its mail.
- A branch can be added at the last minute. That's listed, but not mailed, and doesn't delay the closing.
- Disabling someone before entries open, or after they close, isn't listed or mailed.
- Time to answer runs while the server is down.
- The historian's browser makes each photograph's small copy, and the server can't check that it shows the same thing.
- Mail to an address that doesn't exist is retried without end.
- A held-up mail about a parcel or a request for a copy still goes after the matter is settled.
- The catalog's cards crop an upright photograph.

## The code
`stet prove` checks the proofs, and `stet test --scripts` runs the tests, which need Node 22.15 or later, Chromium and Python 3. AGENTS.md says what to keep in mind when you change something.
- share/ has the tree, the chances and the draw, as plain functions that the server and the page both use.
- src/ is the server. Start with state.stet, which says what's saved, and access.stet, which says who may see it. Every saved change has to pass the rules in rules/, which has a file for each subject.
- After the draw, custody.stet says who keeps an item, time_limit.stet watches the deadlines, and handover.stet follows the originals.
- Notices are queued by notices.stet and worded in news.stet. changes.stet keeps the list of changes, and digests.stet mails it.
- site/ is the page. It uses Stet's data table, tree view, sortable list, zoomable picture, uploads, dialogs, menus, tabs, toasts and combobox. The fan is drawn by hand, since there's no part for charts. It isn't in a zoomable frame, because the tree below it has the same figures as text.

## Putting it online
For a hosting service, run `stet release --verify --target x86_64-linux-gnu` and then `stet deploy docker`, which adds a Dockerfile and out/backup. Ship everything in out/, and give it these settings.
- HOST=0.0.0.0 serves other machines, and PORT is 8080 by default. HOSTS lists the names that people call it by, separated by commas, such as notes.example.com or a router's nas.lan or nas.fritz.box. The server refuses any other, apart from an address or a local name such as localhost.
- STET_BEHIND_PROXY=https says that a proxy in front of it handles TLS. With no proxy, as on a local network, set it to `none`. Passwords and cookies then travel unencrypted.
- DATA is the folder that it saves in, which has to be on a disk that lasts. After the first start, set DATA_THERE=1, so that it won't start empty if that disk is missing. Back it up with `out/backup --from FOLDER --to NEW_FOLDER`, and never with cp.
- ADMIN_EMAIL and ADMIN_PASSWORD add the historian. Use an address that's hers, since its mail can reset the password, and have her change that password. If no historian can sign in, a new address adds another. She can make others historians too, and any of them can demote or disable the rest.
- SMTP is the mail relay's HOST:PORT, and SMTP_LOGIN is user:password@HOST if it needs a login. MAIL_FROM is the sender's address, and SITE_URL is where a mail's links lead.
