# Notes

## Open questions
- **How public is the register?** It's taken to mean that anyone can read it without signing in. It gives each item's title, kind and date, and the names of its keeper and of anyone who declined it. Descriptions, photographs and the tree stay in the family.
- **A draw that can be checked says something about rankings.** No ranking is ever shown, but the order of the draw is. So the family can tell that the first person drawn got their first choice, and that someone who was passed over for an item hadn't ranked it. The ranking screen says so. Hiding the order would stop that, and would also stop anyone from checking the draw.
- **Should a branch of one win in every round?** "The same standing" is taken at its word. A lone entrant has as many turns as twelve cousins share, for as long as their list lasts.
- **What if a keeper never answers, or dies?** Only a keeper can pass an item on, so it stays in their name. Letting the historian do it would let her overrule the draw.

## Rules that always hold
Who may see and do what:
- **A visitor** sees the register, and nothing else.
- **A newcomer** has an account but no place in the tree. They can also write to the historian.
- **A relative** has been given a place in the tree. They see the tree, the items, who is taking part, everyone's chance and the record of the draw. They confirm their own descent, rank items, accept or decline what they're drawn for, and ask for copies.
- **The historian** sees what a relative does, and everyone's email address. Only she records the tree and the items, gives out places and sets the closing time. She may take a place and enter like anyone else.

Before the draw:
- Everyone in the tree descends from the shared ancestors, and nobody is their own ancestor.
- A place in the tree has at most one account, and an account has at most one place.
- Nobody confirms a descent or changes a ranking for someone else.
- Nobody is shown someone else's ranking, not even the historian.
- Chances divide equally at each fork, among the lines that have someone taking part.
- A cousin who descends through two lines enters once, through the line that they choose.
- The seed that decides the draw is sealed when entries open. It never changes, and nobody is shown it before the draw.
- Once entries close, the tree, the items, the confirmed descents, the rankings and the closing time never change.

The draw, and after:
- The draw is made once, and not before entries close. Nobody can draw again or change its record.
- At every fork, a line that has won sits out until the other lines there have had a turn.
- Whoever is drawn gets the highest item on their list that's left. Nobody gets an item that they didn't rank.
- Each item has at most one keeper, and only that keeper can accept or decline it.
- A declined item passes to the next person drawn who ranked it, and never returns to someone who declined it.
- A request for a copy is seen only by whoever asked and whoever holds the item.
