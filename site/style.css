@import "stet/look";

@palette { color: #8a2b3a; gray: warm }

.sign-in { width: 100%; max-width: 24rem; margin-inline: auto }
.signed-out { visibility: hidden }
.sign-in-again { width: 26rem; border: 0; background: none; box-shadow: none }
.sign-in-again[open] { display: grid; gap: 1rem }
.sign-in-again > .row { order: -1 }
.sign-in-again::backdrop { background: var(--background) }
fieldset[name=code] { display: contents }

:root { --font-heading: "Iowan Old Style", "Palatino Linotype", Palatino, Charter, Georgia, serif }

.brand, .wordmark, .book-title { font-family: var(--font-heading) }
.book-title { font-size: 1.08em; font-weight: 600 }
.book-title + small { display: block; color: var(--muted-foreground) }
.me { display: flex; text-decoration: none }
.side-by-side { display: grid; grid-template-columns: 1fr 1fr; gap: 1rem }

.doorway { padding-top: 10vh }
.doorway > hgroup { text-align: center }
.doorway .wordmark {
  display: flex; gap: .5rem; align-items: center; justify-content: center;
  font-size: 2rem; font-weight: 600; color: var(--primary-text);
}
.wordmark svg { width: 1em; height: 1em }

.columns { align-items: start }
.brand span { overflow: hidden; text-overflow: ellipsis; white-space: nowrap }

/* Books */
.cloth-0 { --cloth: #8a2b3a }
.cloth-1 { --cloth: #2f5d62 }
.cloth-2 { --cloth: #9a5b1e }
.cloth-3 { --cloth: #37477a }
.cloth-4 { --cloth: #566b34 }
.cloth-5 { --cloth: #6b3f6e }
.cloth-6 { --cloth: #a8452f }
.cloth-7 { --cloth: #4a5560 }

.book-link { display: flex; gap: .75rem; align-items: center; min-width: 0; overflow-wrap: anywhere }
.book-link a { color: inherit; text-decoration: none }
.book-link a:hover { text-decoration: underline }
.cover {
  flex: none; width: 1.6rem; height: 2.3rem; border-radius: 1px 3px 3px 1px;
  background: linear-gradient(90deg, #0004 0 12%, #fff3 12% 18%, transparent 18%), var(--cloth);
}

.places { display: inline-flex; gap: .6rem; align-items: center }
.places .count { color: var(--muted-foreground); font-size: .875em; white-space: nowrap }
.faces { display: inline-flex; flex-wrap: wrap; gap: 2px }
.faces > * { width: 1.75rem; height: 1.75rem }
.free-place { box-sizing: border-box; border: 1.5px dashed var(--input); border-radius: 50% }
.pile-buttons { display: flex; gap: .25rem; justify-content: end }

.book-page { display: grid; grid-template-columns: 12rem minmax(0, 46rem); gap: 2.5rem; align-items: start }
.book-page h1 { overflow-wrap: anywhere }
.jacket {
  display: flex; flex-direction: column; justify-content: space-between; box-sizing: border-box;
  aspect-ratio: 2 / 3; padding: 2rem 1rem 1.25rem 1.75rem; overflow: hidden; overflow-wrap: anywhere;
  border-radius: 2px 6px 6px 2px; color: #fdf6e7; font-family: var(--font-heading); text-align: center;
  background: linear-gradient(90deg, #0004 0 5%, #fff2 5% 7%, transparent 7%), var(--cloth);
  box-shadow: 0 8px 20px -8px #0007;
}
.jacket strong { font-size: 1.3rem; line-height: 1.25 }
.reason { display: block; font-style: italic; overflow-wrap: anywhere }

@media (max-width: 44rem) {
  .book-page { display: block }
  .jacket { display: none }
}
