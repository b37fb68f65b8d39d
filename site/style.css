@import "stet/look";

@palette { color: #27509b; gray: warm }

:root {
  --font-heading: Charter, "Iowan Old Style", "Sitka Text", Cambria, Georgia, "Liberation Serif", serif;
}

/* Signing in */
.sign-in { width: 100%; max-width: 24rem; margin-inline: auto }
.sign-in button { width: 100% }
.signed-out { visibility: hidden }
.sign-in-again { width: 26rem; border: 0; background: none; box-shadow: none }
.sign-in-again[open] { display: grid; gap: 1rem }
.sign-in-again > .row { order: -1 }
.sign-in-again::backdrop { background: var(--background) }
fieldset[name=code] { display: contents }

/* The frame, and what several screens share */
@media (48rem <= width < 62rem) { .shell > header nav svg { display: none } }
@media (width >= 48rem) {
  .shell > header nav .badge { padding-inline: 0.45em; background: var(--primary); color: var(--primary-foreground) }
}
:is(.entry, .department, .prompt, .explained, .false-friend) p { margin: 0 }
.badges { display: inline-flex; flex-wrap: wrap; gap: 0.25rem }
.tight { --gap: 0.375rem }
.letters { font: 700 1.1em var(--font-heading); color: var(--primary-text); text-decoration: none }
.letters-and-words { display: grid; grid-template-columns: 7rem 1fr; gap: 0.75rem }
.letters-and-words:has(.field-error) { grid-template-columns: 1fr }

/* Entries and departments */
.entries { display: grid; gap: 0.75rem; padding: 0; list-style: none; outline: 0 }
.entry { display: flex; flex-wrap: wrap; align-items: start; gap: 0.75rem 1.5rem }
.entry h3 { font: 1.3rem var(--font-heading) }
.entry h3 .letters { margin-inline-end: 0.25em }
.entry-text { flex: 1 1 22rem; display: grid; gap: 0.5rem; min-width: 0; overflow-wrap: anywhere }
.entry-facts { display: flex; flex-wrap: wrap; align-items: center; gap: 0.25rem 0.75rem }
.effect, .reason { padding-inline-start: 0.75rem; border-inline-start: 3px solid var(--border); font-size: 0.9rem }
.effect { border-color: var(--warning) }

/* Deciding together. A ticked suggestion has no buttons, or her own decision would spoil the batch. */
.batch-bar {
  position: sticky; top: 3.25rem; z-index: 1; display: grid; gap: 0.5rem;
  padding-block: 0.5rem; background: var(--background);
}
.batch-refusal { display: grid; gap: 0.5rem; overflow-wrap: anywhere }
.batch-refusal ul { max-height: 20dvh; margin: 0; overflow-y: auto }
.entry:has(.tick) { position: relative; padding-inline-start: 3rem }
.entry:has(.tick) :is(a, input, button) { scroll-margin-top: 7rem }
.tick { position: absolute; inset: 0 auto 0 0; width: 3rem; margin: 0; padding: 1.25rem 1rem }
.entry:has(.tick :checked) { background: color-mix(in oklab, var(--primary) 10%, transparent) }
.entry:has(.tick :checked) > .row { visibility: hidden }

.tiles {
  display: grid; grid-template-columns: repeat(auto-fill, minmax(18rem, 1fr)); gap: 1rem;
  padding: 0; list-style: none; outline: 0;
}
.tiles > li { margin: 0; overflow-wrap: anywhere }
.department .row { margin-top: 0.5rem }

.headword { font-size: 3rem; overflow-wrap: anywhere }
.with-note { display: grid }

/* Importing */
#cells { field-sizing: fixed; height: 12rem; tab-size: 16 }
.file-name, .prompt, .import-rows td { overflow-wrap: anywhere }
.import-rows .letters { display: block; width: max-content; max-width: 12rem; white-space: normal }
.import-rows small { white-space: pre-line }

/* Reading a memo */
.prompt {
  display: flex; flex-wrap: wrap; align-items: center; justify-content: space-between; gap: 0.75rem;
  padding: 0.75rem 1rem; border-radius: var(--radius);
  background: color-mix(in oklab, var(--primary) 10%, transparent);
}
.prompt button:not(.ghost) { background: var(--primary); color: var(--primary-foreground) }
#memo { field-sizing: fixed; height: 6.5rem; min-height: 0 }
#memo:placeholder-shown { height: 14rem }
.memo-footer { display: flex; align-items: center; gap: 0.5rem; color: var(--muted-foreground) }
.memo-footer small { flex: 1 }
.sources { display: flex; flex-wrap: wrap; align-items: center; gap: 0.5rem }
.sources strong { margin-inline-end: 0.5rem }
.sources button { border-radius: 2rem }
.sources button[aria-pressed=true] { background: var(--primary); color: var(--primary-foreground) }
.false-friend .letters { font-size: 1.5rem }

.explained { display: grid; grid-template-columns: minmax(0, 1fr); align-items: start; gap: 1.5rem }
.paper { padding: clamp(1rem, 3vw, 2rem) }
.paper header {
  display: flex; align-items: center; justify-content: space-between; gap: 1rem;
  margin-bottom: 1rem; padding-bottom: 0.75rem; border-bottom: 3px double var(--border);
}
.memo-text { font: 1.15rem / 1.75 var(--font-heading); white-space: pre-wrap; overflow-wrap: anywhere }

/* Each outcome has one ink, in the memo and in the notes beside it. */
.clear { --ink: light-dark(#27509b, #9dbcf7) }
.unexplained { --ink: light-dark(#5c554d, #bdb5ab) }
.clashing { --ink: light-dark(#8f4a00, #f5b866) }
.tied { --ink: light-dark(#7b3399, #dba9f2) }
.acronym abbr { text-decoration: underline dotted var(--ink); text-underline-offset: 0.2em }
.acronym.first {
  padding: 0.05em 0.2em; border-radius: 0.25em; color: var(--ink);
  background: color-mix(in oklab, var(--ink) 11%, transparent); box-decoration-break: clone;
}
.acronym.first abbr { font-weight: 700; text-decoration: none }
.acronym.first.unexplained { background: none; outline: 1px dashed; outline-offset: -1px }
.acronym svg { display: inline; width: 0.85em; height: 0.85em; margin-inline-start: 0.25em; vertical-align: -0.08em }
.gloss { font-style: italic }

@media (min-width: 60rem) { .explained { grid-template-columns: minmax(0, 3fr) minmax(0, 2fr) } }
.margin { display: grid; gap: 1.5rem; overflow-wrap: anywhere }
.margin h2 { padding-bottom: 0.375rem; border-bottom: 2px solid var(--ink); color: var(--ink) }
.margin h2 .badge { font-family: var(--font-sans); vertical-align: middle }
.margin ul { margin: 0; padding: 0; list-style: none }
/* Letters take the width that they need, and their note moves below them if too little is left. */
.margin li { display: flex; flex-wrap: wrap; align-items: baseline; gap: 0.5rem; margin: 0; padding-block: 0.625rem }
.margin li + li { border-top: 1px solid var(--border) }
.margin li > strong { min-width: 4.5rem; font: 700 1.05rem var(--font-heading); color: var(--ink) }
.margin li > div { flex: 1 1 12rem; min-width: 0; display: grid; gap: 0.375rem }
:is(.margin, .false-friend) small { display: block; color: var(--muted-foreground) }
.gap { display: flex; align-items: baseline; justify-content: space-between; gap: 0.5rem }
.gap button { flex: none; align-self: start; margin-block: -0.2rem }

/* The welcome page */
.welcome {
  display: grid; grid-template-columns: repeat(auto-fit, minmax(min(20rem, 100%), 1fr));
  align-content: center; align-items: center; gap: 2rem 4rem;
  width: 100%; max-width: 60rem; min-height: 85dvh; margin-inline: auto;
}
.welcome h1 { font-size: clamp(1.9rem, 4vw, 2.5rem) }
.specimen { margin-top: 0.5rem; padding-top: 0.75rem; border-top: 3px double var(--border); font: 1.2rem / 1.5 var(--font-heading) }
.specimen em { color: var(--muted-foreground) }
