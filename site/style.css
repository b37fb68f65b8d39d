@import "stet/look";

@palette { color: #27509b; gray: warm }

:root {
  --font-heading: Charter, "Iowan Old Style", "Sitka Text", Cambria, Georgia, "Liberation Serif", serif;
}

.sign-in { width: 100%; max-width: 24rem; margin-inline: auto }
.signed-out { visibility: hidden }
.sign-in-again { width: 26rem; border: 0; background: none; box-shadow: none }
.sign-in-again[open] { display: grid; gap: 1rem }
.sign-in-again > .row { order: -1 }
.sign-in-again::backdrop { background: var(--background) }
fieldset[name=code] { display: contents }

.badges { display: inline-flex; flex-wrap: wrap; gap: 0.25rem }
.tight { --gap: 0.375rem }
.letters { font-weight: 700; color: var(--primary-text); text-decoration: none }
.letters-and-words { display: grid; grid-template-columns: 7rem 1fr; gap: 0.75rem }

.entries { display: grid; gap: 0.75rem; padding: 0; list-style: none; outline: 0 }
.entry { display: flex; flex-wrap: wrap; align-items: start; gap: 0.75rem 1.5rem }
.entry h3 { font-size: 1.2rem; font-weight: 400 }
.entry h3 .letters { margin-inline-end: 0.25em }
.entry-text { flex: 1 1 22rem; display: grid; gap: 0.5rem; min-width: 0; overflow-wrap: anywhere }
.entry-facts { display: flex; flex-wrap: wrap; align-items: center; gap: 0.25rem 0.75rem }
.effect, .reason { padding-inline-start: 0.75rem; border-inline-start: 3px solid var(--border); font-size: 0.9rem }
.effect { border-color: var(--warning) }

.headword { font-size: 3rem; overflow-wrap: anywhere }
.with-note { display: grid }
