# Notes

## Open questions
The brief is silent on these, so each has an answer for now.

- **Is a step back secret?** The panel sees who has stepped back from which book, since they need to know whom not to ask about it. The reason is for that judge and the chair alone.
- **May the chair change a judge's pile?** Yes. The brief speaks of books being "assigned", so the chair can fill a free place, take a reader off, or make an exchange without waiting. The chair can never overrule a step back.
- **Does the chair read?** Only if they give themselves a seat on the panel.
- **Is one shared book enough to link two judges?** Yes, and a chain of such links connects the judges at its ends.

## Rules that must always hold
### Who may see and do what
- A **visitor**, or someone who has joined and has **no seat** yet, sees nothing of the books, the judges or the plan.
- A **judge** sees the books, everyone's pile and load, the links and the exchanges. They take and drop books, step back from books, and answer the exchanges that involve them.
- The **chair** sees all of that. Only the chair enters, edits and withdraws books, sets how many readers each needs, gives and takes away seats, and settles the plan.
- Only a judge and the chair can read why that judge stepped back. Only the chair sees email addresses.

### The plan
- A judge is never assigned or offered a book that they've stepped back from.
- Nobody can step back for a judge, or undo it for them. A judge can always step back, even from a settled plan.
- A book never has more readers than it needs, so two judges can't both take its last place. Nobody holds two places on one book.
- Only judges on the panel hold places.
- A judge's pile is changed only by that judge, by the chair, or by an exchange that the judge agreed to.
- An exchange happens whole or not at all, and only if it leaves fewer separate circles.
- The plan is complete only when every book has its readers and shared books connect all the judges.
- A plan that isn't complete is never settled.
