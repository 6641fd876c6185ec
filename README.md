# Reading Piles

A reading plan for a book prize. The chair enters the books and says how many readers each needs. The judges build their own piles, and step back from books that they must stay away from. The app shows everyone's load, draws who reads with whom, and suggests exchanges that would join separate circles of judges, so that all their opinions can be compared. NOTES.md has its rules.

## Starting it
It's written in Stet, and needs Node 22.15 or later to run this way or to be tested.

    ADMIN_EMAIL=you@example.com ADMIN_PASSWORD=… stet run --watch

Open http://127.0.0.1:8081 and sign in with those, as the chair. Enter the books under Books, and invite the judges under People. `stet run` prints each mail in place of sending it. The server also starts with no settings, but then has no chair.

    stet test --scripts    # runs the tests, including those of the built server
    stet prove             # proves the claims
    stet accept            # records the saved types, after they change

## What's proved
For every mutation, including any that's added later (`State.rules` and `State.invariants`, in src/state.stet):
- Nobody can step back for a judge, undo it for them, or change their reason.
- No saved offer gives a judge a book that they've stepped back from.
- A judge is only added to a book or taken off it by themselves, by the chair, or when they've agreed to an exchange of that book. Nobody can agree for someone else.
- Only judges on the panel hold places.
- Only the chair enters, edits or withdraws a book, changes the panel, or settles the plan.
- A settled plan is complete.

For the functions that decide (src/book.stet, plan.stet, exchange.stet, suggestions.stet and access.stet):
- A book is open to a judge exactly when they haven't stepped back from it, don't have it already, and it has a place left.
- A plan is complete exactly when it has books, each has all its readers, and there's no way to split the judges into two groups that share no book.
- Every judge is in a circle. No book is read both inside a circle and outside it, and no circle could be split in two without parting a book's readers.
- No suggested exchange gives a judge a book that they've stepped back from. The search isn't proved, so each of its answers is checked on every call.
- Just one function can read a saved reason, and it only gives that to its owner or the chair.

## What's checked as it runs
A book can't be saved with more readers than it needs, or with a reader who has stepped back. That's the `where` on its type. Each exchange is checked to leave fewer circles before it's suggested, offered or made.

## What's only tested
- That the search misses no exchange that would help, by comparing it with trying them all on generated plans. Its ranking is tested by examples.
- That each route refuses those who may not use it, and that no reply gives away a reason or an email address.
- Races for a last place, lost replies, screens that are out of date, and restarts.
- Loads, links, the history, pasted lists, the spreadsheet, and everything on the page.
- A prize of 1,000 books and 40 judges, in test/large_prize.py.

## Finding your way
- src/book.stet, plan.stet, exchange.stet and suggestions.stet are the plan as plain values. Start there.
- src/state.stet and rules.stet have the saved data and its rules, and src/access.stet says who may see and do what. The other files in src/ export what the screens in site/src/ call.
- The page uses Stet's look, data table, dialogs, menus, toasts, tooltips, avatars and icons. It leaves extra/zoomable, since the map fits a panel of judges at any width and a page's scroll shouldn't catch on it. It leaves the combobox too, since the chair needs to see every judge's load side by side when assigning a book.
- A chair can make another chair, who can then demote or disable the first. One server holds one prize.

## Putting it online
Stet's pages are experimental.

For a hosting service, run `stet release --verify --target x86_64-linux-gnu` and then `stet deploy docker`, which adds a Dockerfile and out/backup. Ship everything in out/, and give it these settings. `stet doc DEPLOY BACKUPS` has the rest.
- HOST=0.0.0.0 serves other machines, and PORT is 8080 by default. HOSTS lists the names that people call it by, separated by commas, such as notes.example.com or a router's nas.lan or nas.fritz.box. The server refuses any other, apart from an address or a local name such as localhost.
- STET_BEHIND_PROXY=https says that a proxy in front of it handles TLS. With no proxy, as on a local network, set it to `none`. Passwords and cookies then travel unencrypted.
- DATA is the folder that it saves in, which has to be on a disk that lasts. After the first start, set DATA_THERE=1, so that it won't start empty if that disk is missing. Back it up with `out/backup --from FOLDER --to NEW_FOLDER`, and never with cp.
- ADMIN_EMAIL and ADMIN_PASSWORD add a chair. Use an address that's yours, since its mail can reset the password. If no chair can sign in, a new address adds another.
- SMTP is the mail relay's HOST:PORT, and SMTP_LOGIN is user:password@HOST if it needs a login. MAIL_FROM is the sender's address, and SITE_URL is where a mail's links lead.
