# Notes

## Rules that must always hold
### Who may see and do what
- A **visitor**, or someone who has joined and has **no seat** yet, sees nothing of the books, the judges or the plan.
- A **judge** sees the books, everyone's pile, load and limit, the links and the exchanges. They take and drop books, step back from books, and answer the exchanges that involve them.
- The **chair** sees all of that. Only the chair enters, edits, merges and withdraws books, sets how many readers each needs, gives and takes away seats, and settles the plan. Only the chair sees or accepts a draft.
- The panel sees who has stepped back from which book. Only that judge and the chair can read why. Only the chair sees email addresses.

### The plan
- A judge is never assigned or offered a book that they've stepped back from.
- Nobody can step back for a judge, or undo it for them. A judge can always step back, even from a settled plan.
- A book never has more readers than it needs, so two judges can't both take its last place. Nobody holds two places on one book.
- Only judges on the panel hold places.
- A judge's pile is changed only by that judge, by the chair, or by an exchange that the judge agreed to.
- An exchange happens whole or not at all, and only if it leaves fewer separate circles.
- Nobody can agree or decline for another judge, though a merge carries a judge's own refusal over. Nobody can make an exchange while a judge's refusal of it stands.
- No judge can end another judge's refusal. It lasts until its judge takes it back or loses their seat, or a book in it is withdrawn.
- While a judge has declined a book, nobody else can put it on their pile, and no exchange that gives it to them is suggested, proposed or made.
- A judge's agreement never counts once a book in that exchange has had its title, author or pages changed.
- No assignment by the chair, exchange or draft breaks a judge's limit, and only that judge can change it. A change breaks a limit if it raises that judge's load and leaves it above the limit.
- An accepted draft adds exactly the readers that the chair was shown, and takes no book off any pile.
- A draft never gives a judge a book that they've stepped back from or declined.
- A merge happens whole or not at all, and changes no other book.
- A merge never gets around a step back from either entry, never gives a judge a book that they've declined, and breaks no limit.
- A merge neither loses a judge's refusal of a book that they don't read, nor makes one for a judge who had none.
- The plan is complete only when every book has its readers and shared books connect all the judges.
- A plan that isn't complete is never settled.

## Other rules
- A prize with no books isn't complete, and a judge who shares no book is a circle of one.
- One shared book is enough to link two judges, and a chain of such links connects the judges at its ends.
- The chair can fill a free place, take a reader off, or make an exchange without waiting, but can never overrule a step back, a refusal or a limit.
- The chair only reads if they give themselves a seat on the panel.
- Anyone can create an account. An invited judge has a seat at once, and anyone else waits for one.
- A judge needn't confirm that they have no conflicts before being assigned books. The chair can fill an invited judge's pile at once, and a later step back takes the book off it.
- A judge who loses their seat, or whose account is disabled, gives up their places and their refusals. Their step backs and their limit wait for their return.
- A title and an author can be entered once, in any of the spellings that README.md counts as the same. A withdrawn book leaves every pile, and brings its step backs if it's entered again.
- Two spellings of one book that are already saved stay two books, each with its own step backs. They can be merged, and each can be edited, though not to the other's exact spelling. Neither can be entered again while the other is in the running. If both are withdrawn, the one that has the step backs of both returns. If neither has, the one that's typed exactly returns, and any other spelling is refused.
- The chair can't ask for fewer readers than a book has, without first taking one off.
- A pasted list is entered whole or not at all. A page count such as 1,024 is refused if its comma would split it into two cells.
- A list's lines end at a line feed, a carriage return or both. Empty cells at the end of a line are ignored, so a line of them is blank.
- A list's first line is its headings if it begins with the cell "Title" and has no digit in its third. Any second, third and fourth heading must contain "author", "page" and "reader", whatever their capitals, or the list is refused.
- An even share is the pages of all the reading places, divided among the judges and rounded up. It's a guide and not a limit.
- An exchange is a free place, a book handed over, or a swap. Free places are suggested first, and then whatever leaves the loads most even. Up to six are shown, beginning with up to three of the viewer's own.
- When nothing is suggested or on offer, the Exchanges screen names a book that judges from two circles could share, if there's an unread one that needs at least two readers, or else a full one. It names no unread book that needs just one reader. It counts only on judges who haven't stepped back from the book or declined it, and who read it or have room for it, and only names an unread one to such a person.
- No exchange takes a book from a judge who has ticked it as finished. Leaving a book clears that tick.
- An offer lapses as soon as it can't be made, would break a limit, or would no longer join two circles. A refusal doesn't, and its exchange isn't suggested again.
- After an edit to a book's title, author or pages, the offers that would move it stay, and wait for each of their judges again. Changing only its number of readers clears no agreement, and no edit ends a refusal.
- An agreement that's sent from a screen that shows a book as it was before such an edit is refused. If the edit reached the judge's open screen, their next press of Agree is stopped once, so that they notice.
- The Exchanges screen lists every refusal, even in a settled plan, and its judge can take it back there. It shows no loads or links while its exchange can't be made, would break a limit or wouldn't help. Someone whose invitation has been withdrawn appears in it as "Former judge".
- Someone who has 100 offers and refusals standing has to take some back before proposing or declining another suggestion. They can still answer an offer, or take a free place.
- A judge who declines a free place, or a book that would be handed to them, has declined that book, whoever it would come from. Any offer of it to them lapses, its page marks them "Declined", and the chair can't assign it even as the only way to fill it. Declining a swap, or declining to hand a book over, covers that one exchange.
- A judge who has declined a book still finds it among those that need readers, and counts as free to read it where the plan says that too few judges are. Taking it ends their refusal of the book, and no refusal of a swap.
- While the plan is settled, no book can be dropped or taken off a pile. Anything that leaves it incomplete reopens it, such as a reader's step back, a late entry or a new judge.
- The panel can read the plan's history. It has names and titles as they were at the time, and no reasons.

### Limits
- A judge on the panel can set, change or clear a limit of 1 to 1,000,000 pages, on My pile. Everyone starts without one, and the history doesn't record it.
- The panel sees a limit, with any pages over, in the plan's loads, on a book's page, on an exchange's card and on the judge's pile. A book's page marks a judge "No room" if only their limit keeps it from being assigned to them.
- A judge can take any open book for themselves, whatever their limit, and so can a chair who has a seat. They can't take it as an exchange, and a draft keeps to the chair's own limit too.
- Lowering a limit or correcting a page count is never refused for a limit, and takes no book away.
- Limits don't change the even share, whether the plan is complete, or who counts as free where the plan says that too few judges are.
- When nothing is suggested or on offer, the Exchanges screen blames limits if an exchange would be suggested without them.

### The chair's draft
- While places are open, the Plan screen offers the chair "Fill the rest". The draft changes nothing until it's accepted, and the same plan always gives the same draft.
- A draft only adds readers. It aims first to fill places, then to join circles, and then to even the loads.
- It leaves no place open that it could give to someone. Passing one of its new places to another judge who could be given it wouldn't make room to fill an open place, leave fewer circles, or bring those two loads closer without leaving more circles.
- It shows each judge's new books and their load before and after, the map and the circles as they would be, and each book that would still lack readers. Each judge who is kept from such a book is named once: for a step back, or else a refusal, or else their limit.
- The chair accepts it whole. That's refused if anything that it shows has changed, or if it fills nothing. If the change reached the chair's open screen, their next press is stopped once, so that they notice.
- Accepting doesn't settle the plan. The history gets one entry, which says how many books each judge was given.

### Merging a book that was entered twice
- On a book's page, the chair can merge it into any other book in the running, whatever their titles and authors. The list shows the first 100 by title, and typing finds any other. They first see both entries, who would read the kept one, and any reason that it can't be done.
- The kept entry keeps its details and its readers, and gains the duplicate's readers with their Finished ticks. Someone who read both holds one place, which is finished if they had ticked either. That's the only way that a judge gets a tick without making it.
- A judge who had declined the duplicate has then declined the kept entry, unless they read it. That's their own refusal, which is listed as one of a free place and ends as any other does. If they had declined both, they keep just the kept entry's.
- The duplicate is withdrawn. So the offers that name it end, and so do refusals to swap it or hand it over.
- Its title and author are then refused, alone or in a pasted list, in words that name the kept entry as it is now, even if that's withdrawn. If that was merged in its turn, they name where it went too. Merges that an earlier release made aren't remembered.
- When entering one book, the chair can confirm that it's a different book. It then has its step backs and no readers, and is an ordinary entry.
- If two saved spellings of one book are merged, only the duplicate's exact spelling counts as merged away, and any other is the kept entry. The chair can't confirm it as a different book while the kept entry is in the running.
- A merge is refused if the two have more readers between them than the kept entry needs, or if a judge who would gain the kept entry has stepped back from it, has declined it, or would have their limit broken. It's also refused if anyone, seated or not, has stepped back from the duplicate and not from the kept entry, since a step back doesn't carry over. The chair is then told to keep the other entry, or else to ask that judge, or to seat them again if they have no seat.
- It's refused if either entry's details or readers have changed since the chair saw them. If the change reached the chair's open screen, their next press is stopped once, so that they notice. A tick that's made meanwhile stops nothing, and is carried over.
- A settled plan needn't be reopened for a merge, and stays settled. Its books are full, so the duplicate's readers must all read the kept entry already.
- The history gets one entry, which names both titles.
