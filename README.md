# Reading Piles

Reading Piles is a web app for planning who reads what in a book prize. The judges can't each read every entry, so their piles have to overlap, or their opinions can't be compared. A *circle* is a group of judges who are linked by shared books, and the plan is complete when every book has its readers and all the judges are in one circle.

The chair enters the books and says how many readers each needs. The judges build their own piles, and *step back* from books that they must stay away from. The app shows everyone's load, draws who reads with whom, and suggests exchanges that would join separate circles. One server holds one prize.

## Making a plan
The app is written in Stet, and needs Node 22.15 or later to run this way. Start it from this folder, which also adds you as the chair:

    ADMIN_EMAIL=chair@example.com ADMIN_PASSWORD=three-piles-of-books stet run --watch

1. Open http://127.0.0.1:8081, and sign in with that address and password.
2. Under People, invite Ann at ann@example.com, Ben at ben@example.com and Cat at cat@example.com, in that order. Each has a seat on the panel at once, so you can give them books before they sign in. If you read too, give yourself a seat.
3. Under Books, press "Paste a list", paste these titles, authors and page counts, and press "Add them all". Each book needs two readers unless you say otherwise.

   ```
   Salt, Iris Vane, 300
   Tide, Rosa Quill, 200
   Moss, Ida Marsh, 400
   ```

4. Now be Ann. `stet run` prints each mail in place of sending it, so find her link in the terminal, and open it in a private window. Choose a password and sign in. Under Books, take Tide, and step back from Salt.
5. As the chair again, go to Plan and press "Fill the rest". The draft gives Moss to Ann, Salt and Tide to Ben, and Moss and Salt to Cat, which leaves them with 600, 500 and 700 pages. Nothing changes until you press "Accept the draft".
6. The screen now says "The plan is complete". Press "Settle the plan", and it says "The plan is settled". No book can be dropped until it's reopened.

The prize is saved, so it's still there when you start the server again.

## As the prize goes on
**If the judges are in separate circles,** the Exchanges screen suggests a free place, a hand-over or a swap that would join two of them. It's made once its judges agree, or at once if the chair says so. A judge can decline it, which is called a *refusal*.

**If a judge is short of time,** they can set a *limit* on their pages under My pile. Nobody else can then give them a book that takes them over it.

**If a book is typed twice,** the second entry is refused. Titles and authors are compared separately, and capitals, spaces, punctuation and accents on Latin letters count for nothing, including those of ø, ł and đ. So "J.M. Coetzee" is "JM Coetzee", and "Now Here" is "Nowhere". A name that's all punctuation keeps it, so "?" isn't "!".

**If a book gets in twice anyway,** the chair presses "Merge into…" on the duplicate's page. Its readers move to the entry that's kept, with their Finished ticks, and it's withdrawn. Its title and author can't then be entered again, unless the chair adds that one book and confirms that it's a different one.

NOTES.md has the finer rules.

## What's proved, and what's only tested
A proof covers everything that anyone could ask of the server, while a test only tries examples. These are proved:
- Nobody is given a book that they've stepped back from, and nobody else can undo their step back.
- A judge's pile is changed only by that judge, by the chair, or by an exchange that the judge agreed to.
- Nobody else can give a judge a book that they've declined, or one that takes them over their limit.
- A settled plan is complete.
- What today's screens fetch about the plan tells nobody why a judge stepped back, except that judge and the chair.

The server checks on every call that no book gets more readers than it needs, so two judges can't both take its last place. It also checks each suggestion and each draft against the step backs, refusals and limits before showing it.

Much else is only tested. That includes noticing that two entries are the same book, finding good exchanges and drafts, coping with restarts, and everything that the page draws. The deploy and the backup haven't been tried at all.

"The proofs and tests in full", below, says exactly what each of these covers.

## What could hurt a chair
- **An edit frees the old title from its step backs.** If Ann steps back from "Salt" and you edit it to "Salt: A Novel", then "Salt" can be entered as a new book and given to her. The history doesn't keep the old title.
- **A merge can't be undone.** If you enter the duplicate again, it has no readers, and their places and ticks stay on the kept entry. A judge who was about to step back from the duplicate is only told that it isn't in the running, and has to step back from the kept entry.
- **Taking away a seat can't be undone.** A judge who is seated again has lost their pile, their ticks and their refusals, and the history doesn't say which books they had.
- **"Make chair" shows that person every reason for stepping back at once.** It takes one press, asks nothing and isn't in the history. They can then demote or disable you.
- **A second invitation to an address renames its judge,** if they haven't accepted yet. Nothing warns you, and the history doesn't record it.
- **Some spellings make a second entry with no warning,** and the first one's step backs don't apply to it. A subtitle does, and so do "and" for "&", "ae" for "æ", and Greek in capitals without its accents. Merge the two, since withdrawing one leaves its step backs behind.
- **Two withdrawn spellings don't pool their step backs.** An earlier release may have saved both "U.S.A." and "USA". If both are withdrawn and one is entered again, it can be given to a judge who stepped back from just the other.
- **A draft isn't always the best possible.** Moving several places at once might fill more of them, join more circles or even the loads. So it can blame limits for a place that you could fill by hand.
- **Some presses miss a late change.** "Make it now" goes ahead even if the book has just been edited, and "Settle the plan" misses a trade that leaves the loads and circles as they were. Stepping back from a stale screen replaces the judge's reason, even with a blank.
- **Names can mislead.** A judge can rename themselves to anything, even "Chair", and the history then uses that name. The map shows only a name's first word.

## Putting it online
Stet's pages are experimental. The release below has been tried, but the deploy and the backup haven't.

Anyone who can reach the app can create an account, though they see nothing of the plan until the chair gives them a seat. Calls aren't limited, and the history is kept for good. So anyone who joins could keep the server busy, and a judge with a script could in time fill it.

For a hosting service, run `stet release --verify --target x86_64-linux-gnu` and then `stet deploy docker`, which adds a Dockerfile and out/backup. That takes a copy of Stet that has its tools stet-service-files and stet-backup. Ship everything in out/, and give it these settings. `stet doc DEPLOY BACKUPS` has the rest.
- HOST=0.0.0.0 serves other machines, and PORT is 8080 by default. HOSTS lists the names that people call it by, separated by commas, such as notes.example.com or a router's nas.lan or nas.fritz.box. The server refuses any other, apart from an address or a local name such as localhost.
- STET_BEHIND_PROXY=https says that a proxy in front of it handles TLS. With no proxy, as on a local network, set it to `none`. Passwords and cookies then travel unencrypted.
- DATA is the folder that it saves in, which has to be on a disk that lasts. After the first start, set DATA_THERE=1, so that it won't start empty if that disk is missing. Back it up with `out/backup --from FOLDER --to NEW_FOLDER`, and never with cp.
- ADMIN_EMAIL and ADMIN_PASSWORD add a chair, and a new server has none without them. Use an address that's yours, since its mail can reset the password. If no chair can sign in, a new address adds another.
- SMTP is the mail relay's HOST:PORT, and SMTP_LOGIN is user:password@HOST if it needs a login. MAIL_FROM is the sender's address, and SITE_URL is where a mail's links lead.

## The proofs and tests in full
This part is for programmers and reviewers. The proofs are about calls that return, and take the store's library at its word. They end at the server's reply, so what the page draws is only tested.

A "book" below is one entry. Noticing that two entries are the same book is only tested, and a step back from one doesn't cover the other. A judge's "refusal" is an exchange or a book that they've declined. A change "breaks a limit" if it raises a judge's load and leaves it above their limit.

### Proved for every mutation, including any that's added later
These are `State.rules` and `State.invariants`, in src/state.stet.
- Nobody can step back for a judge, undo it for them, or change their reason.
- No change or open offer gives a judge a book that they've stepped back from. They have to undo that first.
- While a judge has a book, only they can tick it as finished or clear the tick. The one exception is for a merge: when a book is withdrawn, a judge's tick on it can pass to a book that all of its readers now read.
- A judge's pile is changed only by that judge, by the chair, or by an exchange that they agreed to. That exchange is then made whole, and no other pile changes with it.
- A book only passes straight from one judge to another if that leaves fewer circles. The chair can still move any book in two steps, by taking its reader off and assigning the place.
- Nobody can agree or decline for someone else. A refusal stays until its judge takes it back, or the chair takes away their seat, or withdraws or merges away a book in it. The one exception is that a merge can give a judge who had declined the duplicate a refusal of the kept entry.
- After any change that records a merge, each seated judge who had declined the duplicate either reads the kept entry or has declined it.
- No agreement outlasts a change to the title, author or pages of a book in its exchange.
- No change makes a declined exchange, unless it's a judge taking a free place for themselves.
- While a judge has declined a book, nobody else can put it on their pile, and no change leaves an offer that would.
- Only a judge can set, change or clear their limit.
- Nobody else can give a judge a book that breaks their limit. Their own choice of book, or a corrected page count, can still put them over it.
- Someone who has 100 offers and refusals standing can't start another, though a merge can still carry one over. Counting them is only tested.
- Only judges on the panel hold places.
- Only the chair enters, edits or withdraws a book, changes the panel, or settles the plan. So only the chair can merge, since that withdraws one, and only the chair can have a merge forgotten.
- A settled plan is complete, counting every seated judge and every book that's in the running.
- A reader only leaves a book in a settled plan by stepping back, or when their seat or the book goes.

These rules see only what each change saves, and not what was asked for. So they don't show that the chair's swap is made whole, that an exchange for a free place joins circles, or that a draft adds what it showed. The claims below do, for today's routes.

### Proved for the routes that exist today
- An exchange that the judges agree to, or that the chair makes, happens whole and leaves fewer circles. It takes no book from a judge who has finished it. Unless the chair makes it, it's made when the last of its judges agrees, and no sooner.
- No assignment by the chair to another judge, no exchange and no accepted draft breaks a limit. No exchange that would is suggested, or left on offer after a change. Setting a limit changes no book.
- Only the chair is sent a draft. Accepting one adds exactly the readers that it lists, takes no book off a pile, and changes nothing else about a book. None of those readers has stepped back from the book or declined it. If it can't be accepted, nothing changes.
- A draft is only accepted if it has the same fingerprint as the one that the chair saw. That a different draft gets a different fingerprint is only tested.
- A merge happens whole or not at all, and changes no other book. It's only made if both entries still have the details and readers that the chair confirmed. The kept entry then has the readers and ticks of both, and is otherwise the same. The duplicate is withdrawn, with its step backs and no readers, and where it went is recorded.
- After a merge, everyone who had stepped back from either entry is still kept from the one that's left. The merge breaks no limit, and doesn't give the kept entry to anyone who has declined it.
- A merge adds a refusal of the kept entry for just those who had declined the duplicate and don't read the kept entry. It makes no other refusal, and overwrites none.
- Only the chair is sent a merge's preview, which lists exactly the readers of the two entries that it shows. That those are the two that the chair picked is only tested.
- A judge can always step back from a book that's in the running, and is never refused a book that's open to them, whatever their limit.
- "These need readers" has only books that are open to that judge, so none that they've stepped back from. It's empty only if there are none. The table of books and a book's page mark a book as free to take exactly when it's open to that judge.
- No exchange that's suggested or on offer gives a judge a book that they've stepped back from, and no suggestion gives them one that they've declined. Nor are they advised to take either kind. A declined exchange that a step back now rules out shows no loads or links.
- A book's page marks a judge as having declined it exactly when they have. Taking the book ends their refusal of it.
- Someone who has no seat and isn't the chair is turned away by each query about the plan, in the same words whatever the plan holds. They aren't told the prize's name.
- Those queries give away nothing of a judge's reason for stepping back, except to that judge and the chair. Stepping back saves the reason in one place, and just one function can read it there.

The last two cover the queries that src/privacy.stet lists, and say nothing of timing or of a mutation's reply.

### Proved for the functions that decide
These are in src/book.stet, plan.stet and exchange.stet.
- A book is open to a judge exactly when they haven't stepped back from it, don't have it already, and it has a place left.
- A plan is complete exactly when it has books, each has all its readers, and there's no way to split the judges into two groups that share no book.
- A judge's load is the sum of the pages of the books on their pile.
- Every judge is in exactly one circle, and no circle is empty. No book is read both inside a circle and outside it, and no circle could be split in two without parting a book's readers. The overview's count of circles is the count of those.

### What's checked as it runs
- A book can't be saved with more readers than it needs, or with a reader who has stepped back. That's the `where` on its type, and a lemma fails if that's loosened.
- The search for exchanges isn't proved. So each suggestion is checked on every call: it can be made, it leaves fewer circles, it isn't already on offer or declined, it gives nobody a book that they've declined, and it breaks no limit. The claims above about suggestions rest on that check.
- Nor is the search for a draft. So each draft is checked on every call: it only fills open places, with judges who haven't stepped back or declined, and it breaks no limit. The claims above about drafts rest on that check.
- No change gives an entry the title and author of another, or brings a withdrawn one back beside its twin. Which spellings count as the same is only tested.
- No change brings back an entry that was merged away while its merge is on record. That only the chair's confirming clears the record, and that its title and author can't be entered as a new book, are only tested.
- Rows that another release saved are only checked against `State.invariants`, at a start. A start also drops any offer that has lapsed under today's rules.

### What's only tested
- That every other fair request is accepted, such as an exchange that would help. src/sessions.tests compares generated sessions of a whole panel with a plain model of the rules.
- That the search misses no exchange that would help, by comparing it with trying them all on generated plans, and that an exchange parts no judges who were connected. Its ranking is tested by examples.
- That a draft leaves no place open that it could fill, and that passing one of its places on wouldn't help, by trying every pass on generated plans. That the same plan gives the same draft.
- The rest of what a draft shows: its loads, its map, and who is kept from each book. That accepting it makes one entry in the history.
- That a merge makes one entry in the history, leaves a settled plan settled, and ends the offers that name the duplicate. That a refusal which it carries over is listed, and ends like any other. The ticks that its preview shows, and the words that say why one can't be made.
- That a limit stops nothing else, such as a correction or a swap for a shorter book, and that it outlasts a seat. Whether the Exchanges screen blames limits or refusals.
- That each route refuses visitors, and each mutation those who may not use it. That no reply gives away an email address, and no mutation's reply a reason.
- Races for a last place or against a refusal or a merge, lost replies, screens that are out of date, and restarts.
- That every refusal is listed and can be taken back, and that it shows loads just while its exchange could be made.
- That an edit leaves its book's offers standing, and clears no other agreement. That an agreement is refused if it's sent from a screen that's older than the edit.
- That the table of books leaves none out.
- Which loads and limits a screen is sent, links, the history, pasted lists, the spreadsheet, and everything on the page.
- The example under "Making a plan", in src/walkthrough.tests.
- That the app can be released, in test/release.sh. slow/put_online.py also tries the released server, and the deploy and a backup if Stet has the tools for them. The deploy and the backup haven't been tried.
- A prize of 1,000 books and 40 judges, in test/large_prize.py, including that its draft is sent within five seconds.

## Working on it
    stet test --scripts    # runs the tests, including those of the built server and the release
    stet prove             # proves the claims
    stet accept            # records the saved types, after they change
    slow/put_online.py     # tries "Putting it online", and a backup, on a clean clone

- Start with src/details.stet, book.stet, plan.stet, exchange.stet, suggestions.stet and filling.stet, which are the plan as plain values.
- src/state.stet has the saved data, and rules.stet has its rules by subject. src/upkeep.stet brings the offers up to date after every change, and src/access.stet says who may see and do what.
- src/admission.stet decides what happens to a typed title, and src/refusals.stet what follows from a judge's refusal. Most other files in src/ export what the screens in site/src/ call.
- The page uses Stet's look, data table, dialogs, menus, toasts, tooltips, avatars and icons. It leaves extra/zoomable, since the map fits a panel of judges at any width and a page's scroll shouldn't catch on it. It uses the combobox to pick the entry to keep in a merge, but not to assign a book, where the chair needs to see every judge's load side by side. A draft's books that would lack readers are in a data table, but its new books are folded lists, since a phone has to show every judge's load before any titles.
