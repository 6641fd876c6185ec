# Notes

## Rules that must always hold
### Who may see and do what
- A **visitor**, or someone who has joined and has **no seat** yet, sees nothing of the books, the judges or the plan.
- A **judge** sees the books, everyone's pile, load and limit, the links and the exchanges. They take and drop books, step back from books, and answer the exchanges that involve them.
- The **chair** sees all of that. Only the chair enters, edits, merges and withdraws books, sets how many readers each needs, gives and takes away seats, sees or accepts a draft, and settles the plan.
- The panel sees who has stepped back from which book. Only that judge and the chair can read why. Only the chair sees email addresses.

### What a judge has said
- Nobody else can step back, agree, decline or set a limit for a judge, or undo a step back, a refusal or a limit of theirs. A judge can always step back, even from a settled plan.
- A judge is never given or offered a book that they've stepped back from, whether by an assignment, an exchange or a draft. No merge gets around a step back from either entry.
- A refusal lasts until its judge takes it back or loses their seat, or a book in it is withdrawn. A merge carries it over: it neither loses a judge's refusal of a book that they don't read, nor makes one for a judge who had none.
- While a refusal stands, nobody can make its exchange. While a judge has declined a book, nobody else can put it on their pile in any way, and no exchange that gives it to them is suggested, proposed or made.
- A judge's agreement never counts once a book in that exchange has had its title, author or pages changed.
- No assignment by the chair, exchange, draft or merge breaks a judge's limit, which is to raise their load and leave it above the limit.

### The plan
- A book never has more readers than it needs, so two judges can't both take its last place. Only judges on the panel hold places, and nobody holds two on one book.
- A judge's pile is changed only by that judge, by the chair, or by an exchange that the judge agreed to.
- An exchange happens whole or not at all, and only if it leaves fewer separate circles.
- An accepted draft adds exactly the readers that the chair was shown, and takes no book off any pile.
- A merge happens whole or not at all, and changes no other book.
- The plan is complete only when every book has its readers and shared books connect all the judges. A plan that isn't complete is never settled.

## Other rules
### The panel and the plan
- Someone who joins without an invitation waits for the chair to give them a seat.
- A judge who loses their seat, or whose account is disabled, gives up their places. Their step backs and their limit wait for their return.
- A judge can take any open book for themselves, whatever their limit and even if they've declined it, and so can a chair who has a seat. An exchange or a draft keeps to their limit all the same.
- Stepping back takes the book off the judge's pile, and leaving a book clears its Finished tick.
- A judge who shares no book is a circle of one.
- An even share is the pages of all the reading places, divided among the judges and rounded up. It's a guide and not a limit.
- When the Plan screen says that too few judges are free to read a book, it counts as free each one who doesn't read it and hasn't stepped back from it.
- Anything that leaves a settled plan incomplete reopens it, such as a reader's step back, a late entry or a new judge.
- The panel can read the plan's history. It has names and titles as they were at the time, and no reasons or limits. A draft's entry says how many books each judge was given, and a merge's names both titles.
- If a change reaches an open screen and alters what "Agree", "Accept the draft" or "Merge them" would decide, the next press is stopped once, so that the person notices.

### Entering books
- A withdrawn book leaves every pile. If it's entered again, it has the new details and its old step backs, with their reasons.
- The chair can't edit a book to have another entry's title and author, even a withdrawn one's, or to need fewer readers than it has.
- A pasted list is entered whole or not at all. A page count such as 1,024 is refused if its comma would split it into two cells.
- A list's lines end at a line feed, a carriage return or both. Empty cells at the end of a line are ignored, so a line of them is blank.
- A list's first line is its headings if it begins with the cell "Title" and has no digit in its third. Any second, third and fourth heading must contain "author", "page" and "reader", whatever their capitals, or the list is refused.
- Two spellings of one book that an earlier release saved stay two books, each with its own step backs. They can be merged, and each can be edited, though not to the other's exact spelling. Neither can be entered again while the other is in the running. If both are withdrawn, the one that has the step backs of both returns. If neither has, the one that's typed exactly returns, and any other spelling is refused.

### Exchanges and refusals
- Free places are suggested first, and then whatever leaves the loads most even. Up to six are shown, beginning with up to three of the viewer's own.
- When nothing is suggested or on offer, the Exchanges screen blames limits if an exchange would be suggested without them.
- It then also names a book that judges from two circles could share, if there's an unread one that needs at least two readers, or else a full one. It names no unread book that needs just one reader. It counts only on judges who haven't stepped back from the book or declined it, and who read it or have room for it, and only names an unread one to such a person.
- An offer lapses as soon as it can't be made, would break a limit, would give a judge a book that they've declined, or would no longer join two circles. After an edit to a book's title, author or pages, the offers that would move it wait for each of their judges again.
- A judge who declines a free place, or a book that would be handed to them, has declined that book, whoever it would come from. Its page marks them "Declined", and the chair can't assign it even as the only way to fill it. Declining a swap, or declining to hand a book over, covers that one exchange, so taking the book doesn't end that refusal.
- The Exchanges screen lists every refusal, even in a settled plan, and its judge can take it back there. It shows no loads or links while its exchange can't be made, would break a limit or wouldn't help. Someone whose invitation has been withdrawn appears in it as "Former judge".
- Someone who has 100 offers and refusals standing can still answer an offer, or take a free place.

### Limits
- A limit is from 1 to 1,000,000 pages, and everyone starts without one. Lowering it or correcting a page count is never refused for a limit, and takes no book away.
- The panel sees a limit, with any pages over, in the plan's loads, on a book's page, on an exchange's card and on the judge's pile. A book's page marks a judge "No room" if only their limit keeps it from being assigned to them.

### The chair's draft
- A draft is offered while places are open. It aims first to fill places, then to join circles, and then to even the loads.
- It leaves no place open that it could give to someone. Passing one of its new places to another judge who could be given it wouldn't make room to fill an open place, leave fewer circles, or bring those two loads closer without leaving more circles.
- It shows each judge's new books and their load before and after, the map and the circles as they would be, and each book that would still lack readers. Each judge who is kept from such a book is named once: for a step back, or else a refusal, or else their limit.
- The chair accepts it whole. That's refused if anything that it shows has changed, or if it fills nothing.

### Merging
- The chair can merge a book into any other that's in the running, whatever their titles and authors, and even in a settled plan. The list shows the first 100 by title, and typing finds any other. They first see both entries, who would read the kept one, and the first reason that it can't be done.
- Those reasons come in this order: a reader of the duplicate has stepped back from the kept entry; anyone, seated or not, has stepped back from just the duplicate; the two have more readers between them than the kept entry needs; a judge who would gain it has declined it; or it would break a limit. A step back doesn't carry over, so the chair is told to keep the other entry, or else to ask that judge, or to seat them again if they have no seat.
- Someone who read both holds one place, which is finished if they had ticked either, even after the chair looked.
- A refusal that's carried over is listed as one of a free place, and a judge who had declined both entries keeps just the kept entry's. The offers that name the duplicate end, and so do refusals to swap it or hand it over.
- The duplicate's title and author are refused, alone or in a pasted list, in words that name the kept entry as it is now, even if that's withdrawn. If that was merged in its turn, they name where it went too. Merges from before the app recorded them aren't remembered. Once the chair confirms that it's a different book, it's an ordinary entry, with its step backs.
- If two saved spellings of one book are merged, only the duplicate's exact spelling counts as merged away, and any other is the kept entry. The chair can't confirm it as a different book while the kept entry is in the running.
