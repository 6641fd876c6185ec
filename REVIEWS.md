# Reviews

## 2027-01-09, after merging was added
### What was tried
- On the built server: 20,000 random steps by five judges and a chair, with kills and restarts. After each, the loads, links, circles, suggestions and draft were compared with a separate model that tries every exchange. Merges were among the steps. Nothing differed.
- 150 races of a merge against three judges taking places and one stepping back. A merge repeated after a restart, a visitor, a judge calling the chair's routes, and disabled and withdrawn invitations.
- Odd titles, names and pasted lists. Prizes of 3,000 books and 100 judges, of 1,000 books with 39 readers each, and with 400 open offers, where no timed call took over 0.2 seconds.
- On the page: double presses, changes behind an open dialog or card, going offline, random steps, and pictures at desktop and phone widths.

### Bugs, worst first
#### 1. Leaving out a full stop or an apostrophe gets around a step back
- **Input:** the chair pastes `Disgrace, J.M. Coetzee, 220`, and Ann steps back from it. The chair then pastes `Disgrace, JM Coetzee, 220`.
- **Right answer:** it's refused as entered already. README.md and NOTES.md say that a title and author are entered once, whatever their "spacing" and "punctuation", and SPEC.md that a judge is never offered or assigned a book that they've stepped back from.
- **What it did:** it made a second entry, with no warning. Ann's pile offered it under "These need readers", and "Fill the rest" gave it to her. Her page then had Disgrace both on her pile and under "Stepped back from".
- These pairs make two entries as well, and the chair can assign Ann the second: "The Handmaid's Tale" and "The Handmaids Tale", "U.S.A." and "USA", "10,000 Doors" and "10000 Doors", "Maggie O'Farrell" and "Maggie OFarrell".
- So do "Don DeLillo" and "Don De Lillo", and "刘 慈欣" and "刘慈欣", which differ only by a space. A test in src/book.tests wants "Now Here" and "Nowhere" kept apart, so for spaces that test and the written rule disagree.

#### 2. A list whose lines end in a lone carriage return loses every book but the first
This is minor. It takes a script, since the same text pasted into the page is entered whole.
- **Input:** the chair calls `entries/add_list` with `"Salt, Iris Vane, 300\rTide, Iris Vane, 200\rMoss, Iris Vane, 100"`, as a file in the old Mac format has it.
- **Right answer:** three books or a refusal. NOTES.md says that a list "is entered whole or not at all".
- **What it did:** it succeeded, returned 1, and entered only Salt.

### For the owner to decide
Each of these was seen, and breaks no written rule, but could hurt someone.
- **A merged title can come back without the kept entry's step backs.** Merge "Salt: A Novel" into "Salt", and let Ann step back from Salt. If "Salt: A Novel" is entered again, there's no word that it was merged, and a draft gives it to Ann.
- **A merge ends a refusal of the duplicate** (an open question in NOTES.md). Ann declined "Fen: A Novel". After it was merged into "Fen", a draft gave her Fen.
- **A step back by a judge who has no seat blocks a merge** (the other open question). The refusal says to ask them to step back, which they can't. If the chair withdraws the duplicate instead and the judge returns, a draft gives them the kept entry.
- **A judge who is stepping back during a merge ends up with the book.** Ben reads the duplicate, and is typing his reason when it's merged. He's told "That book isn't in the running", and not that it's now on his pile under the other title.
- **A wrong merge can't be undone.** Ben had finished Elm, which was merged into Oak by mistake. Once Elm is entered again, he's still shown as having finished Oak, and has no place on Elm. The kept entry also can't be given the duplicate's title and author.
- **A draft can blame limits for a place that could be filled.** Ann's limit is 600 and Ben's is 700, and books of 300, 300, 500 and 200 pages each need one reader. The draft leaves the last open, and says that neither has room, though Ann could read the first two and Ben the others. README.md warns of this.
- **A pasted list's headings are skipped, and not checked.** Under "Title, Author, Year, Price", a book of 2026 that costs 18 is entered with 2,026 pages and 18 readers.
- **A judge can take anyone's name.** Once Ann renames herself "Chair", the history records what she does as "Chair took “Yew”."
