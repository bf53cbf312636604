# Reviews

## 8 January 2027, at 26bcb87
Two bugs, both in mail that's lost. None was found in the draw, the deadlines, the handovers or who can see what.

### Bugs
**1. After a mail outage of over three days, the waiting mail is never sent.**
- *Input.* Entries close on 31 March. At noon on 10 March the mail relay goes down. The historian moves Di from Rose's branch to Arthur's, and brings the closing time forward to 25 March. The relay is back 74 hours later.
- *Right answer.* Di gets both mails, with twelve days left. NOTES.md says that everyone with a place is mailed each weighty change and each new closing time, and of the first that "a mail outage delays it". She does get both after an outage of 70 hours.
- *What it did.* An hour before closing she had had neither, so the last closing time that she was mailed was six days too late.
- A keeper's mail goes the same way. Di declined the letters at the start of an 80-hour outage, and Ann first heard of them from her reminder, with 7 of her 21 days left.
- On the built server, one "552 Mailbox full" was also final. A keeper lost the mail of what she had won, and then that of her new deadline. The log says so, but the historian's screens don't.

**2. A relative who is enabled again is never told that the closing time has moved.**
- *Input.* Di has confirmed her descent and hasn't ranked yet. She has been mailed that entries close on 31 March. On 5 March the historian disables her, brings the closing time forward to 10 March, and enables her, a minute apart.
- *Right answer.* Di is mailed 10 March. NOTES.md says that everyone with a place is mailed the closing time when it changes. It lets a disabled account go without notices, but she's enabled for the whole five days that are left. Someone who is placed late is mailed it, and so is a keeper's deadline when they're enabled.
- *What it did.* She was mailed twice that she had been disabled, and never the new time, or that she could sign in again. Ann won the letters on 10 March. On 20 March, eleven days before the only closing time that Di was sent, her ranking was refused.

### For the owner to decide
1. **Should a keeper get notice when her date is brought forward?** This is open in NOTES.md, and I tried it. Di had been given until 25 June. At noon on 22 April the historian set 12:01, and a minute later Di had lost the letters for good. The register says that Di didn't answer. A keeper who is ill or abroad can't act on that mail, and a historian who is next in the record would get the item herself.
2. **Should disabling a relative before entries open be listed and mailed?** Di had a place and had confirmed it. The historian disabled her, and then opened entries. Di got no mail at all, the list of changes was empty, and the draw was made without her. A moment later, the same act would have been a weighty change.

### What I tried
- On the built server: a visitor and a newcomer, odd titles and addresses, numbers and dates at their limits, eight declines at once, two historians demoting each other, kill -9 and restart, and a relay that refuses mail.
- In Chromium: the closing and deadline forms in New York time, across the change to summer time, and with a name that's typed but not chosen. Also namesakes, a cousin with two lines, a handover whose recipient changes while the page is open, and photographs that are false, empty or at the limit. The historian's open page was sent nothing new as an entrant added to her ranking.
- Draws of 40 cousins, with 150 items and with 2,000, and rounds of declines. Every cousin's check passed at 150, check_draw.py passed both downloads, and the register printed in full at 150. At 2,000, the draw took about a second, and the browser's check three.
- In scenes: long outages, disabling around the opening and the closing, pages left open through a lapse, and random clicks after the draw.

## 8 January 2027, a second review, at 98de415
Four more bugs. None is in the draw itself, the deadlines or the privacy of rankings. The code hasn't changed since the review above, so its bugs and questions still stand.

### Bugs
**1. A relative who is disabled and then loses her place is told only that she's still in the draw.**
- *Input.* Ann, Bo, Cy and Di have entered, and entries close on 31 March. At noon on 10 March the historian disables Di, and a minute later takes back her place.
- *Right answer.* Di is mailed that she's out of the draw, as she is if she isn't disabled first. Taking back a place is a weighty change, and NOTES.md says that mail about those "also goes to a disabled account that has a place". She can't sign in, so mail is her only way to learn of it and object.
- *What it did.* Her one mail said, "If you've entered the draw, you're still in it." The draw was made without her. Ann was mailed both changes. Enabling Di an hour later, with three weeks left, sent her nothing either.

**2. With photographs in the catalog, the ranking screen takes minutes to load, and ranking waits behind it.**
- *Input.* 150 items, each with a photograph of 3.9 MB, which is half the limit. A cousin on a 20 Mbit/s line opens Ranking in Chromium for the first time, scrolls down the catalog in 15 seconds, and clicks Add. There's no proxy.
- *Right answer.* A few seconds, and Add takes effect at once. That screen's pictures are 44 pixels wide. NOTES.md says that the family gets a photograph as it was uploaded, but that doesn't need a list to fetch them all at full size.
- *What it did.* It downloaded 585 MB, which took 3 minutes 55 seconds. The item took 49 seconds to appear in her ranking. Just opening the screen, with no scrolling, downloads 121 MB.

**3. A stranger's request for a copy still passes for a relative's after his place is taken back.**
- *Input.* After the draw, a stranger joins under the name Arthur, and the historian gives him Arthur's place. He asks for a copy of Di's letters, at his own address. The historian sees her mistake, takes back the place, and disables him.
- *Right answer.* The request goes, or Di is shown that he has no place. NOTES.md lets only relatives ask for copies, and taking back a place is how such a mistake is undone.
- *What it did.* An hour later Di's home screen was unchanged: "Arthur asks for a copy of War letters", with his address. Her only mail said that a relative had asked, and "I've sent a copy" was accepted. The historian can't see the request, so she doesn't know whom to warn.

**4. A historian who was invited without a place is listed as "Guest".**
- *Input.* The historian invites Meg, who isn't in the tree, and makes her a historian. With entries open, Meg moves Di from Rose's branch to Arthur's.
- *Right answer.* The list of changes and its mail say who did it, or at least that it was a historian. The family goes by them to object.
- *What it did.* The list says that it was by "Guest", and the mail says "Edited Di in the tree (Guest, …)". No screen asks for Meg's name or lets anyone change it, and the list can't be altered.

### For the owner to decide
1. **Should a new branch be allowed in the last three days, with no mail?** You've said that adding a person or giving a place delays nothing, and this is what that permits. Five minutes before closing, the historian added four children of the shared ancestors, invited four addresses of her own to those places, and entered with each. They had two thirds of the chance, and won all four items, including the letters that every real cousin had ranked. The additions are listed, but Di was mailed only the result, and the draw is final.
2. **Should a keeper be told when she's disabled after the draw?** The historian disabled Di a minute after she won the letters. Neither Di nor Ann, who was next, was mailed. After 200 days the original was still with the historian, and the register still had Di as yet to accept.
3. **Should time to answer run while the server is down?** NOTES.md says that it does. I stopped the server an hour after the draw, for 22 days. Within a minute of its return Di had lost the letters, with no reminder, and the register said that she didn't answer. The historian had no chance to give her longer.

### What I tried
- In Chromium: a shared computer, with signing out, Back, a second tab and a half-typed message. Also reordering a ranking while offline, double clicks on Add, Remove, Dismiss and a copy's answer, and a place that's typed but not chosen in an invitation. All were right.
- A tree of 1,000 people in twelve generations, with cousin marriages and 40 entrants. Each screen that I opened took under half a second, and an entrant's check and check_draw.py both passed. On a phone, names of about 35 characters overlap in the tree, and push "Sign out" off the side of the screen.
- On the built server: a relay that defers ten of forty addresses, which held up nobody else, and an address that's invited again in capitals. A second server on the same data waits, a linked data folder works, and a journal that's cut short or missing stops the server with a clear message.
- In scenes: an expired invitation, a restart after the first historian has been demoted, and a new change after mail was lost in an outage.
- I didn't try a release, or restoring a backup.
