@import "stet/look";

@palette { color: #8a2b3a; gray: warm }

.sign-in { width: 100%; max-width: 24rem; margin-inline: auto }
.signed-out { visibility: hidden }
.sign-in-again { width: 26rem; border: 0; background: none; box-shadow: none }
.sign-in-again[open] { display: grid; gap: 1rem }
.sign-in-again > .row { order: -1 }
.sign-in-again::backdrop { background: var(--background) }
fieldset[name=code] { display: contents }

:root { --font-heading: "Iowan Old Style", "Palatino Linotype", Palatino, Charter, Georgia, serif }

.brand, .wordmark, .book-title { font-family: var(--font-heading) }
.book-title { font-size: 1.08em; font-weight: 600 }
.book-title + small { display: block; color: var(--muted-foreground) }
.me { display: flex; text-decoration: none }
.side-by-side { display: grid; grid-template-columns: 1fr 1fr; gap: 1rem }

.doorway { padding-top: 10vh }
.doorway > hgroup { text-align: center }
.doorway .wordmark {
  display: flex; gap: .5rem; align-items: center; justify-content: center;
  font-size: 2rem; font-weight: 600; color: var(--primary-text);
}
.wordmark svg { width: 1em; height: 1em }

.columns { align-items: start }
.brand span { overflow: hidden; text-overflow: ellipsis; white-space: nowrap }
