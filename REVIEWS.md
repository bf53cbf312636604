# Reviews

## 8 January 2027, at 26bcb87
Two bugs, both in mail that's lost. None was found in the draw, the deadlines, the handovers or who can see what.

### Bugs
**1. After a mail outage of over three days, the waiting mail is never sent.**
- *Input.* Entries close on 31 March. At noon on 10 March the mail relay goes down. The historian moves Di from Rose's branch to Arthur's, and brings the closing time forward to 25 March. The relay is back 74 hours later.
- *Right answer.* Di gets both mails, with twelve days left. NOTES.md says that everyone with a place is mailed each weighty change and each new closing time, and of the first that "a mail outage delays it". She does get both after an outage of 70 hours.
- *What it did.* An hour before closing she had had neither, so the last closing time that she was mailed was six days too late.
- A keeper's mail goes the same way. Di declined the letters at the start of an 80-hour outage, and Ann first heard of them from her reminder, with 7 of her 21 days left.
- On the built server, one "552 Mailbox full" was also final. A keeper lost the mail of what she had won, and then that of her new deadline. The log says so, but the historian's screens don't.

**2. A relative who is enabled again is never told that the closing time has moved.**
- *Input.* Di has confirmed her descent and hasn't ranked yet. She has been mailed that entries close on 31 March. On 5 March the historian disables her, brings the closing time forward to 10 March, and enables her, a minute apart.
- *Right answer.* Di is mailed 10 March. NOTES.md says that everyone with a place is mailed the closing time when it changes. It lets a disabled account go without notices, but she's enabled for the whole five days that are left. Someone who is placed late is mailed it, and so is a keeper's deadline when they're enabled.
- *What it did.* She was mailed twice that she had been disabled, and never the new time, or that she could sign in again. Ann won the letters on 10 March. On 20 March, eleven days before the only closing time that Di was sent, her ranking was refused.

### For the owner to decide
1. **Should a keeper get notice when her date is brought forward?** This is open in NOTES.md, and I tried it. Di had been given until 25 June. At noon on 22 April the historian set 12:01, and a minute later Di had lost the letters for good. The register says that Di didn't answer. A keeper who is ill or abroad can't act on that mail, and a historian who is next in the record would get the item herself.
2. **Should disabling a relative before entries open be listed and mailed?** Di had a place and had confirmed it. The historian disabled her, and then opened entries. Di got no mail at all, the list of changes was empty, and the draw was made without her. A moment later, the same act would have been a weighty change.

### What I tried
- On the built server: a visitor and a newcomer, odd titles and addresses, numbers and dates at their limits, eight declines at once, two historians demoting each other, kill -9 and restart, and a relay that refuses mail.
- In Chromium: the closing and deadline forms in New York time, across the change to summer time, and with a name that's typed but not chosen. Also namesakes, a cousin with two lines, a handover whose recipient changes while the page is open, and photographs that are false, empty or at the limit. The historian's open page was sent nothing new as an entrant added to her ranking.
- Draws of 40 cousins, with 150 items and with 2,000, and rounds of declines. Every cousin's check passed at 150, check_draw.py passed both downloads, and the register printed in full at 150. At 2,000, the draw took about a second, and the browser's check three.
- In scenes: long outages, disabling around the opening and the closing, pages left open through a lapse, and random clicks after the draw.
