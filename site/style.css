@import "stet/look";

@palette { color: #8a2b3a; gray: warm }

.sign-in { width: 100%; max-width: 24rem; margin-inline: auto }
.signed-out { visibility: hidden }
.sign-in-again { width: 26rem; border: 0; background: none; box-shadow: none }
.sign-in-again[open] { display: grid; gap: 1rem }
.sign-in-again > .row { order: -1 }
.sign-in-again::backdrop { background: var(--background) }
fieldset[name=code] { display: contents }

:root { --font-heading: "Iowan Old Style", "Palatino Linotype", Palatino, Charter, Georgia, serif }

.brand, .wordmark, .book-title { font-family: var(--font-heading) }
.book-title { font-size: 1.08em; font-weight: 600 }
.book-title + small { display: block; color: var(--muted-foreground) }
.me { display: flex; text-decoration: none }
.side-by-side { display: grid; grid-template-columns: 1fr 1fr; gap: 1rem }

dialog.roomy { width: 40rem }
dialog.roomy textarea { min-height: 10rem; max-height: 40vh }

.dead-end { align-items: center; justify-items: center; max-width: 32rem; margin: 12vh auto 0; padding-inline: 1rem; text-align: center }
.dead-end > svg { width: 3rem; height: 3rem; color: var(--primary-text); stroke-width: 1.5 }
.dead-end > * { align-self: center }
@media (max-width: 44rem) { .toasts { --toasts-inset: auto 1rem 4.5rem auto } }

.doorway { padding-top: 10vh }
.doorway > hgroup { max-width: 24rem; margin: 0 auto 1rem; text-align: center }
.doorway .wordmark {
  display: flex; gap: .5rem; align-items: center; justify-content: center;
  font-size: 2rem; font-weight: 600; color: var(--primary-text);
}
.wordmark svg { width: 1em; height: 1em }

.columns { align-items: start }
.brand span { overflow: hidden; text-overflow: ellipsis; white-space: nowrap }

/* Books */
.cloth-0 { --cloth: #8a2b3a }
.cloth-1 { --cloth: #2f5d62 }
.cloth-2 { --cloth: #9a5b1e }
.cloth-3 { --cloth: #37477a }
.cloth-4 { --cloth: #566b34 }
.cloth-5 { --cloth: #6b3f6e }
.cloth-6 { --cloth: #a8452f }
.cloth-7 { --cloth: #4a5560 }

.book-link { display: flex; gap: .75rem; align-items: center; min-width: 0; overflow-wrap: anywhere }
.book-link a { color: inherit; text-decoration: none }
.book-link a:hover { text-decoration: underline }
.cover {
  flex: none; width: 1.6rem; height: 2.3rem; border-radius: 1px 3px 3px 1px;
  background: linear-gradient(90deg, #0004 0 12%, #fff3 12% 18%, transparent 18%), var(--cloth);
}

.places { display: inline-flex; vertical-align: middle; gap: .6rem; align-items: center }
.places .count { color: var(--muted-foreground); font-size: .875em; white-space: nowrap }
.faces { display: inline-flex; flex-wrap: wrap; gap: 2px }
.faces > * { width: 1.75rem; height: 1.75rem }
.free-place { box-sizing: border-box; border: 1.5px dashed var(--input); border-radius: 50% }
.pile-buttons { display: flex; gap: .25rem; justify-content: end }
.pile-buttons .ghost { color: var(--muted-foreground) }

.book-page { display: grid; grid-template-columns: 12rem minmax(0, 46rem); gap: 2.5rem; align-items: start }
.book-page h1 { overflow-wrap: anywhere }
.jacket {
  display: flex; flex-direction: column; justify-content: space-between; box-sizing: border-box;
  aspect-ratio: 2 / 3; padding: 2rem 1rem 1.25rem 1.75rem; overflow: hidden; overflow-wrap: anywhere;
  border-radius: 2px 6px 6px 2px; color: #fdf6e7; font-family: var(--font-heading); text-align: center;
  background: linear-gradient(90deg, #0004 0 5%, #fff2 5% 7%, transparent 7%), var(--cloth);
  box-shadow: 0 8px 20px -8px #0007;
}
.jacket strong { font-size: 1.3rem; line-height: 1.25 }
/* The look spaces a row differently once it has a button, and only some of these do. */
.panel > li { align-items: center; gap: .75rem }
.panel > li > * { align-self: center; margin-block: 0 }
.reason { display: block; font-style: italic; overflow-wrap: anywhere }

@media (max-width: 44rem) {
  .book-page { display: block }
  .jacket { display: none }
}

/* Merging */
.merge { overflow-wrap: anywhere }
.merge [role=listbox] { max-height: 45vh; overflow-y: auto }
.merge [role=option] { padding-block: .35rem; white-space: normal }
.merge-entries { outline: none; display: grid; grid-template-columns: repeat(auto-fit, minmax(min(14rem, 100%), 1fr)); gap: .75rem }
.merge-entries .card { --gap: .4rem; align-content: start }
.merge-readers > li { align-items: center }

/* The plan */
.tint-0 { --tint: light-dark(#9c3445, #e58d99) }
.tint-1 { --tint: light-dark(#1f6f78, #6cc3cc) }
.tint-2 { --tint: light-dark(#9a6410, #e2b15c) }
.tint-3 { --tint: light-dark(#4553a4, #9ba7ee) }
.tint-4 { --tint: light-dark(#52752a, #a3c878) }
.tint-5 { --tint: light-dark(#84449a, #cf9be0) }
.tint-6 { --tint: light-dark(#b14e1e, #f09d74) }
.tint-7 { --tint: light-dark(#566270, #aab6c4) }

.conditions { display: grid; grid-template-columns: repeat(auto-fit, minmax(min(20rem, 100%), 1fr)); gap: 1rem; margin-bottom: 1rem; padding: 0; list-style: none }
.conditions li { display: flex; gap: .75rem; margin: 0 }
.conditions li > svg { flex: none; width: 1.6rem; height: 1.6rem; color: var(--warning-mark) }
.conditions .met > svg { color: var(--success-mark) }
.conditions p { color: var(--muted-foreground) }

.loads { display: grid; gap: .9rem; padding: 0; list-style: none }
.loads li { display: grid; grid-template-columns: 1fr auto; gap: .3rem .75rem; margin: 0; align-items: baseline }
.loads .name { color: inherit; font-weight: 500; text-decoration: none; overflow-wrap: anywhere }
.loads .name:hover { text-decoration: underline }
.loads .figures, .loads small { color: var(--muted-foreground); font-size: .875em; font-variant-numeric: tabular-nums }
.limit { color: var(--muted-foreground) }
.limit strong { font-weight: 500 }
.loads .limit { grid-column: 1 / -1 }
.track { position: relative; grid-column: 1 / -1; height: .55rem; border-radius: 3px; background: var(--muted) }
.track .bar { height: 100%; border-radius: inherit; background: var(--tint); transition: width .4s }
.track .share { position: absolute; inset-block: -3px; width: 2px; margin-inline-start: -1px; background: var(--foreground) }

.plan-columns { display: grid; grid-template-columns: minmax(0, 3fr) minmax(0, 2fr); gap: 1rem }
.plan-columns .card { align-content: start }
@media (max-width: 56rem) { .plan-columns { grid-template-columns: minmax(0, 1fr) } }

.events p { flex: 1; overflow-wrap: anywhere }
.events time { flex: none; font-size: .875em }

/* The map */
.map { width: 100%; max-width: 46rem; height: auto; margin-inline: auto; overflow: visible }
.map text { text-anchor: middle; dominant-baseline: central }
.island { fill: var(--tint); fill-opacity: .09 }
.tie { transition: opacity .2s }
.tie line { stroke: var(--tint); stroke-opacity: .55 }
.tie:hover line { stroke-opacity: 1 }
.tie circle { fill: var(--card); stroke: var(--tint) }
.tie text { fill: var(--foreground); font-size: 11px; font-weight: 600; cursor: default }
.tie.faint { opacity: .15 }
.new-tie { fill: none; stroke: var(--foreground); stroke-width: 2.5; stroke-dasharray: 2 7; stroke-linecap: round }
.dot { cursor: pointer }
.dot circle { fill: var(--tint); stroke: var(--card); stroke-width: 3 }
.dot .initials { fill: var(--card); font-size: 14px; font-weight: 600 }
.dot .name { fill: var(--foreground); font-size: 13px; font-weight: 500 }

/* A pile */
.pile-columns { display: grid; grid-template-columns: minmax(0, 1fr) 20rem; gap: 2.5rem; align-items: start; padding-top: 1rem }
.pile-columns h2:not(:first-child), .pile-columns .row:has(h2) { margin-top: 1.25rem }
@media (max-width: 56rem) { .pile-columns { grid-template-columns: minmax(0, 1fr) } }

.book-row { flex-wrap: wrap; align-items: center; column-gap: 1.25rem }
.book-row .book-link { flex: 1 1 14rem }
.book-row > :is(.places, .pile-buttons, .finished, .badge) { flex: none; align-self: center }
.book-row .places { min-width: 8.5rem; justify-content: end }
.book-row .pile-buttons { min-width: 10rem }
@media (max-width: 44rem) {
  .book-row { column-gap: .75rem }
  .book-row .places { flex: 1 0 8.5rem; justify-content: start }
}
.partners small { white-space: normal }
.partners a { color: inherit; text-decoration: none }

.spines { display: flex; flex-direction: column; align-items: center; gap: 1px; padding-top: .75rem; border-bottom: 6px solid var(--accent) }
.spine {
  display: flex; align-items: center; justify-content: center; box-sizing: border-box; padding-inline: 1.75rem;
  border-radius: 3px; color: #fdf6e7; font: 600 .8rem var(--font-heading);
  background:
    linear-gradient(90deg, transparent 12px, #e9cf8f99 12px 14px, transparent 14px calc(100% - 14px), #e9cf8f99 calc(100% - 14px) calc(100% - 12px), transparent 0),
    linear-gradient(#fff2, transparent 35%, #0003), var(--cloth);
}
.spine span { overflow: hidden; text-overflow: ellipsis; white-space: nowrap }
.spine.is-finished span::before { content: "✓ " }

/* Exchanges */
.exchange-columns { display: grid; grid-template-columns: minmax(0, 1fr) minmax(0, 1fr); gap: 1.5rem; align-items: start; padding-top: .5rem }
.exchange-columns figure { position: sticky; top: 4.5rem; margin: 0; text-align: center }
@media (max-width: 56rem) {
  .exchange-columns { grid-template-columns: minmax(0, 1fr) }
  .exchange-columns figure { position: static }
}

.proposal > p { margin: 0; font-size: .9em }
.proposal.previewed { border-color: var(--primary); box-shadow: 0 0 0 1px var(--primary) }
.move { display: grid; grid-template-columns: repeat(auto-fit, minmax(13rem, 1fr)); gap: .25rem 1rem; align-items: center }
.move p { color: var(--muted-foreground) }
.move strong { color: var(--foreground); font-weight: 500 }
.parties { display: grid; gap: .25rem; margin: 0; padding: .75rem 0 0; border-top: 1px solid var(--border); list-style: none; font-size: .9em }
.parties li { display: flex; flex-wrap: wrap; gap: 0 .5rem; align-items: center; margin: 0 }
.parties li::before { content: ""; flex: none; width: .6rem; height: .6rem; border-radius: 50%; background: var(--tint) }

/* The chair's draft */
.draft-columns { display: grid; grid-template-columns: repeat(auto-fit, minmax(min(26rem, 100%), 1fr)); gap: 1rem; align-items: start }
.draft-piles, .new-books { margin: 0; padding: 0; list-style: none }
.draft-piles > li { display: grid; grid-template-columns: minmax(0, 1fr) auto; gap: .15rem .75rem; align-items: baseline; margin: 0; padding-block: .7rem; border-top: 1px solid var(--border) }
.draft-piles .name { font-weight: 500; overflow-wrap: anywhere }
.draft-piles .name::before { content: ""; display: inline-block; width: .6rem; height: .6rem; margin-inline-end: .5rem; border-radius: 50%; background: var(--tint) }
.draft-piles .load-change { font-variant-numeric: tabular-nums }
.draft-piles > li > :is(.limit, p, details) { grid-column: 1 / -1; margin: 0 }
.draft-piles details { padding: 0; border: 0 }
.draft-piles summary { padding-block: .35rem; color: var(--primary-text) }
.new-books { display: grid; grid-template-columns: repeat(auto-fill, minmax(13rem, 1fr)); gap: .5rem 1rem; padding-top: .5rem }
.new-books li { margin: 0; overflow-wrap: anywhere }
.new-books a, .short-books .book-title { color: inherit; text-decoration: none }
.new-books a:hover, .short-books .book-title:hover { text-decoration: underline }
td.kept { flex-basis: 100%; white-space: normal }
.kept p { margin: 0; overflow-wrap: anywhere }
