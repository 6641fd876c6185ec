# Reviews

## 2027-01-09, after merging was added
### What was tried
- On the built server: 20,000 random steps by five judges and a chair, with kills and restarts. After each, the loads, links, circles, suggestions and draft were compared with a separate model that tries every exchange. Merges were among the steps. Nothing differed.
- 150 races of a merge against three judges taking places and one stepping back. A merge repeated after a restart, a visitor, a judge calling the chair's routes, and disabled and withdrawn invitations.
- Odd titles, names and pasted lists. Prizes of 3,000 books and 100 judges, of 1,000 books with 39 readers each, and with 400 open offers, where no timed call took over 0.2 seconds.
- On the page: double presses, changes behind an open dialog or card, going offline, random steps, and pictures at desktop and phone widths.

### Bugs, worst first
#### 1. Leaving out a full stop or an apostrophe gets around a step back
- **Input:** the chair pastes `Disgrace, J.M. Coetzee, 220`, and Ann steps back from it. The chair then pastes `Disgrace, JM Coetzee, 220`.
- **Right answer:** it's refused as entered already. README.md and NOTES.md say that a title and author are entered once, whatever their "spacing" and "punctuation", and SPEC.md that a judge is never offered or assigned a book that they've stepped back from.
- **What it did:** it made a second entry, with no warning. Ann's pile offered it under "These need readers", and "Fill the rest" gave it to her. Her page then had Disgrace both on her pile and under "Stepped back from".
- These pairs make two entries as well, and the chair can assign Ann the second: "The Handmaid's Tale" and "The Handmaids Tale", "U.S.A." and "USA", "10,000 Doors" and "10000 Doors", "Maggie O'Farrell" and "Maggie OFarrell".
- So do "Don DeLillo" and "Don De Lillo", and "刘 慈欣" and "刘慈欣", which differ only by a space. A test in src/book.tests wants "Now Here" and "Nowhere" kept apart, so for spaces that test and the written rule disagree.

#### 2. A list whose lines end in a lone carriage return loses every book but the first
This is minor. It takes a script, since the same text pasted into the page is entered whole.
- **Input:** the chair calls `entries/add_list` with `"Salt, Iris Vane, 300\rTide, Iris Vane, 200\rMoss, Iris Vane, 100"`, as a file in the old Mac format has it.
- **Right answer:** three books or a refusal. NOTES.md says that a list "is entered whole or not at all".
- **What it did:** it succeeded, returned 1, and entered only Salt.

### For the owner to decide
Each of these was seen, and breaks no written rule, but could hurt someone.
- **A merged title can come back without the kept entry's step backs.** Merge "Salt: A Novel" into "Salt", and let Ann step back from Salt. If "Salt: A Novel" is entered again, there's no word that it was merged, and a draft gives it to Ann.
- **A merge ends a refusal of the duplicate** (an open question in NOTES.md). Ann declined "Fen: A Novel". After it was merged into "Fen", a draft gave her Fen.
- **A step back by a judge who has no seat blocks a merge** (the other open question). The refusal says to ask them to step back, which they can't. If the chair withdraws the duplicate instead and the judge returns, a draft gives them the kept entry.
- **A judge who is stepping back during a merge ends up with the book.** Ben reads the duplicate, and is typing his reason when it's merged. He's told "That book isn't in the running", and not that it's now on his pile under the other title.
- **A wrong merge can't be undone.** Ben had finished Elm, which was merged into Oak by mistake. Once Elm is entered again, he's still shown as having finished Oak, and has no place on Elm. The kept entry also can't be given the duplicate's title and author.
- **A draft can blame limits for a place that could be filled.** Ann's limit is 600 and Ben's is 700, and books of 300, 300, 500 and 200 pages each need one reader. The draft leaves the last open, and says that neither has room, though Ann could read the first two and Ben the others. README.md warns of this.
- **A pasted list's headings are skipped, and not checked.** Under "Title, Author, Year, Price", a book of 2026 that costs 18 is entered with 2,026 pages and 18 readers.
- **A judge can take anyone's name.** Once Ann renames herself "Chair", the history records what she does as "Chair took “Yew”."

## 2027-01-09, a second look at the same code
The two bugs above are still open, and aren't repeated here.

### What was tried
- README.md's instructions for starting the app and putting it online, on a clean clone. Backups couldn't be tried, because of bug 1.
- Data saved by three earlier versions, with twin spellings, offers and refusals, then opened, edited, merged and drafted by this one. Nothing was lost.
- A data file cut short or damaged, and a second server on the same folder, each of which is refused with its reason. A changed ADMIN_EMAIL, an expired invitation, and 200 races of two chairs demoting each other.
- In Chromium, with real mouse and key events: double clicks, a held Enter, ticks on a slow network, Back under an open dialog, another person signing in from a second tab, a chair demoted with a reason on screen, and a restart under an open page. Numbers such as "1,200" in forms, odd addresses for the table of books, and 1,000 books with 40 judges at desktop and phone widths.
- About 40 more pasted lists and 27 more pairs of spellings. 600 small drafts with step backs, which all left as few circles as trying every way does. Drafts under tight limits, and one of 82,000 books, which took 1.2 seconds.

### Bugs, worst first
#### 1. The app can't be released, so it can't be put online as README.md says
- **Input:** on a clean clone, run `stet release --verify --target x86_64-linux-gnu` and then `stet deploy docker`, as "Putting it online" says.
- **Right answer:** out/ has the server, and the second command adds a Dockerfile and out/backup.
- **What it did:** the release exited with 1, saying "FAILED: 9 errors. Nothing was built." Each error is "unproved", about the `where` on `Book`, at lines 114, 118, 125, 131, 135 and 148 of src/book.stet. `stet deploy docker` then said that out/ has no release. So there's nothing to ship, and no out/backup, which is the only way to back up that README.md allows.
- A plain `stet release` fails in the same way, even just after `stet prove --thorough` has passed, so the gate doesn't show it. `stet build` and `stet run --watch` work. It isn't new: the release also fails, with 7 errors, at e16b166 and 5af2bd1.

#### 2. The Exchanges screen overlooks an unread book that needs one reader
This is minor, and ends once someone takes the book.
- **Input:** four judges have empty piles. The only book is Solo, which needs one reader, and nobody has a limit, a step back or a refusal. The chair opens Exchanges.
- **Right answer:** it names Solo, which would join two circles if the chair asked for another reader. NOTES.md says that the screen "names a book that could join two circles, if there is one".
- **What it did:** it named none, and said "They need a book that judges from two circles are free to read together", though all four are free to read Solo. Once Solo was assigned, it said "One would if the chair asked for another reader on Solo."

### For the owner to decide
Each of these was seen, and breaks no written rule, but could hurt someone.
- **Correcting a title frees the old one from its step backs** (README.md warns of this). Ann steps back from "Salt", and the chair edits it to "Salt: A Novel". "Salt" can then be entered again, and a draft gives it to Ann. The history says only "Chair edited “Salt: A Novel”", with no earlier title.
- **Greek in capitals makes a second entry,** since Greek leaves its accents off capitals. Ann stepped back from a book by "Κώστας Ταχτσής", and was offered and drafted the same title by "Κώστας ΤΑΧΤΣΗΣ". "Hawaiʻi" and "Hawai'i", "Ёлка" and "Елка", and "Salt & Tide" and "Salt and Tide" make two entries as well.
- **Taking a judge off the panel by mistake can't be undone.** Seated again, they have no pile, ticks or refusals, so the chair can assign them a book that they had declined. The history says "Ann left the panel", and not which books she lost.
- **"Make chair" takes one press, asks nothing, and isn't in the history.** That person can at once read every judge's reason for stepping back, and can demote the first chair.
- **A second invitation to one address renames the first judge.** The chair invited Eve and assigned her Yew, and then invited Fay with Eve's address by mistake. It succeeded, Yew's reader became "Fay", and the history said nothing.
- **"Make it now" isn't stopped by an edit, as Agree is.** Salt went from 300 to 2,000 pages while the chair was being asked to confirm an offer, and it was still handed to Cat.
- **Settling only checks the loads.** After the chair looked, Ann and Dev traded two books of 300 pages by dropping and taking them. Settling from the earlier view was accepted.
- **A step back from an out-of-date dialog erases the reason.** Ann had the dialog open, and stepped back elsewhere with a reason. Pressing "Step back" in the first one left the reason blank, with no warning.
- **The map names a judge by their first word.** "Dr Ann Lee" and "Dr Ben Ray" are both "Dr". With 40 judges in one circle, its names are too small to read on a phone.
