# The Family Papers Draw

A lottery among cousins for the keeping of a family's letters, portraits and heirlooms. The historian records the tree and the items. Relatives confirm their descent, rank what they'd care for in private, and trace their chance down from the shared ancestors. When entries close, the server draws once and publishes a register of keepers, who accept or decline their items and answer requests for copies. One server holds one family's draw. NOTES.md has the rules.

    ADMIN_EMAIL=you@example.com ADMIN_PASSWORD=a-long-password stet run --watch

Open http://127.0.0.1:8081 and sign in with those, as the historian. Mail is printed, and not sent. `stet test --scripts` runs the tests, which need Node 22.15 or later, Chromium and Python 3.

## How the draw is made, and checked
1. When entries open, the server picks a secret *seed* and publishes its SHA-256, the *seal*. Relatives who have a place are mailed it, and each browser that's shown it keeps a copy.
2. Each turn goes down from the shared ancestors. At a fork, lines that have had more turns sit out, and the one with the lowest *ticket* is taken. That's the SHA-256 of a text such as `SEED/3/1.4.9`, for turn 3 and the line through persons 1, 4 and 9.
3. Whoever is reached gets the highest item that's left on their list. When nothing that anyone wants is left, those not yet drawn are drawn as reserves.
4. The seed is then published. A relative's browser makes the draw again from it, and checks their own ranking against the result. site/public/check_draw.py checks the order with no code from the site. Neither checks where a declined item went.

Whoever can read the server's disk can read the seed and the rankings, and whoever can read its mail can reset a password. So have someone with no stake in the draw run it.

## What's proved
Of every change that the server can save (src/rules.stet):
- Only a historian changes the tree, the items, the closing time or who has which place.
- Nobody confirms a descent or changes a ranking for someone else.
- Once entries close, the tree, the items, the confirmed descents, the rankings and the closing time don't change.
- The sealed seed and its seal never change. The draw isn't made before entries close, or twice, and its record never changes.
- After the draw, only an item's keeper changes who keeps it, and it never returns to someone who declined it.

Of the functions that decide (share/), for any seed and rankings. That the server hands them the right rows and saves their answers is only tested.
- The draw gives no item twice. Each winner gets the highest item that's left on their list, nobody passes while something on theirs is left, and nothing that anyone ranked is left over.
- Of the lines that are offered at a fork, the one taken has had the fewest turns. Finding those lines and counting their turns are only tested.
- A declined item goes to someone who ranked it and hasn't declined it, if the record has such a person. That it's the *next* of them is only tested.

The compiler checks that only two functions open a ranking or the sealed seed, and that the one which opens them all is used only to make the draw and to pass on a declined item.

## What's only tested
- Chances divide equally, add up to the whole, and match how often each person is drawn first. Winning lines sit out, at every fork, through a whole draw.
- No reply gives away a ranking, a request for a copy or an email address, and newcomers and visitors are kept out.
- The tree has one top and no loops, and nobody writes in another's name. The server also checks these at every change.
- The screens, the mail, crashes during the draw, lost replies and people acting at once. A script runs a draw of forty cousins and 150 items on the built server, and checks it with check_draw.py.

## The code
- share/ has the tree, the chances and the draw, as plain functions that the server and the page both use.
- src/ is the server. Start with state.stet, rules.stet and access.stet. The scenes in its .tests files share the family in hales.tests.
- site/ is the page. It uses Stet's data table, tree view, sortable list, zoomable picture, uploads, dialogs, menus, tabs, toasts and combobox. The fan is drawn by hand, since there's no part for charts. It isn't in a zoomable frame, because the tree below it has the same figures as text.

## Putting it online
For a hosting service, run `stet release --verify --target x86_64-linux-gnu` and then `stet deploy docker`, which adds a Dockerfile and out/backup. Ship everything in out/, and give it these settings. `stet doc DEPLOY BACKUPS` has the rest.
- HOST=0.0.0.0 serves other machines, and PORT is 8080 by default. HOSTS lists the names that people call it by, separated by commas, such as notes.example.com or a router's nas.lan or nas.fritz.box. The server refuses any other, apart from an address or a local name such as localhost.
- STET_BEHIND_PROXY=https says that a proxy in front of it handles TLS. With no proxy, as on a local network, set it to `none`. Passwords and cookies then travel unencrypted.
- DATA is the folder that it saves in, which has to be on a disk that lasts. After the first start, set DATA_THERE=1, so that it won't start empty if that disk is missing. Back it up with `out/backup --from FOLDER --to NEW_FOLDER`, and never with cp.
- ADMIN_EMAIL and ADMIN_PASSWORD add the historian. Use an address that's hers, since its mail can reset the password, and have her change that password. If no historian can sign in, a new address adds another. She can make others historians too, and any of them can demote or disable the rest.
- SMTP is the mail relay's HOST:PORT, and SMTP_LOGIN is user:password@HOST if it needs a login. MAIL_FROM is the sender's address, and SITE_URL is where a mail's links lead.
