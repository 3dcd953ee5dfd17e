@import "stet/look";

/* The build works out the page's colors from this one. `stet doc PAGE-PARTS.look` has the classes. */
@palette { color: #b4482f; gray: warm }

:root {
  --radius: 0.75rem;
  --font-size: 0.9375rem;
  --font-heading: ui-serif, "Iowan Old Style", Charter, Georgia, serif;
  --background: light-dark(#fdfaf5, #191614);
}

/* A name, an address or a question may have nowhere to break. */
main, dialog { overflow-wrap: anywhere }
.has-name { height: auto; max-width: 100%; white-space: normal }
button.has-name { padding-block: 0.35rem }

h1 { font-size: clamp(1.75rem, 4vw, 2.25rem) }
.brand { min-width: 0; font-family: var(--font-heading) }
.brand span { overflow: hidden; text-overflow: ellipsis; white-space: nowrap }
main small { color: var(--muted-foreground) }
.card form, form.card { max-width: none }
.card footer { margin: 0; padding: 0; border: 0 }
.list li { align-items: center; column-gap: 0.75rem }
.fields { display: flex; flex-wrap: wrap; gap: 0.75rem 1rem }
.fields > * { flex: 1 1 8.5rem; min-width: 0 }
.fields > .wide { flex: 2 1 16rem }
.list li > div { min-width: 9rem }
.list li small { white-space: normal }
main .alert { max-width: none }
.zone-field { display: grid; gap: 0.4rem }
.zone-field input { width: 100% }
.zone-field small { margin: 0 }
.refusal { max-width: 40rem; margin: 3rem auto; padding-inline: 1rem }
.pending { opacity: 0.45 }

/* This stays in view, under the top bar if there is one. */
.stale-answers { position: sticky; top: calc(min(var(--look-bars), 3.25rem) + 0.5rem); z-index: 2 }

.count {
  min-width: 1.5em; margin-inline-start: auto; padding: 0 0.45em; border-radius: 1em;
  font: 600 0.75rem/1.6 var(--font-sans); text-align: center;
}

nav .count { background: var(--primary); color: var(--primary-foreground) }

/* Verdicts */
.is-alone { --ink: light-dark(#17663a, #86dfa8); --tint: light-dark(#e2f4e6, #16301f) }
.is-with_adult { --ink: light-dark(#1a5596, #9ac7f7); --tint: light-dark(#e1eefb, #172a3f) }
.is-not_yet { --ink: light-dark(#845000, #f3c56e); --tint: light-dark(#fdefcf, #382a10) }
.is-not_ever { --ink: light-dark(#a3252b, #f7a5a5); --tint: light-dark(#fce5e3, #3c1b1c) }
.is-ask_first { --ink: light-dark(#63409f, #cdb4f7); --tint: light-dark(#efe8fa, #2b2140) }

.verdict {
  display: inline-flex; align-items: center; gap: 0.35em; padding: 0.2em 0.7em; border-radius: 1em;
  background: var(--tint); color: var(--ink); font-size: 0.875rem; font-weight: 600; white-space: nowrap;
}

.unanswered { color: var(--muted-foreground); font-style: italic }
.note { font-size: 0.875rem; font-style: italic }

/* Exceptions. A border still shows on paper, where a background doesn't. */
.just-for { display: block; width: fit-content; margin-block: 0.15rem; border: 1px solid; background: var(--card); color: var(--primary-text) }
.for-child { display: grid; gap: 0.75rem; margin: 0; padding-top: 1rem; border-top: 1px solid var(--border) }
.for-child h3 { margin: 0 }
.exception { min-width: 0; margin: 0; padding: 0.5rem 1rem 0.75rem; border: 1px solid var(--border); border-radius: var(--radius) }
.exception legend { padding-inline: 0.35rem }
.reminder { border-color: var(--primary) }
.reminder p { margin: 0 }
.exception > button { justify-self: start }
.cleared-note p { margin: 0; font-size: 0.875rem }

/* This can appear at any moment, and saves in one press, so it never takes another button's place. */
@media (width > 40rem) { .same-as { order: -1; margin-inline-end: auto } }
@media (max-width: 40rem) { .card footer > .same-as { flex: 1 0 100% } }

/* Signing in */
.welcome {
  display: grid; grid-template-columns: repeat(auto-fit, minmax(min(20rem, 100%), 1fr)); gap: 2rem 4rem;
  place-content: center; align-items: center; max-width: 62rem; min-height: 100dvh; margin-inline: auto; padding: 1.5rem;
}

.welcome h1 { font-size: clamp(2.25rem, 5vw, 3.25rem) }
.welcome .logo { width: 3rem; height: 3rem; color: var(--primary-text) }
.welcome .lead { color: var(--muted-foreground); font-size: 1.125rem }
.welcome figcaption { margin-bottom: 0.5rem; font: 700 1.25rem var(--font-heading) }
.sign-in button { width: 100% }
.welcome figure { margin: 0.5rem 0 0 }
.sign-in { width: 100%; max-width: 24rem; margin-inline: auto }
.signed-out { visibility: hidden }
.sign-in-again { width: 26rem; border: 0; background: none; box-shadow: none }
.sign-in-again[open] { display: grid; gap: 1rem }
.sign-in-again > .row { order: -1 }
.sign-in-again::backdrop { background: var(--background) }
fieldset[name=code] { display: contents }

/* Home */
.book-card { display: flex; align-items: center; gap: 1rem; color: inherit; text-decoration: none }
.book-card:hover, .invitation { border-color: var(--primary) }
.book-card > div { flex: 1; min-width: 0 }
.book-card > svg:first-child { width: 2rem; height: 2rem; color: var(--primary-text) }

/* Today */
.child-tabs { gap: 0.5rem; padding: 2px; border: 0; box-shadow: none }
.child-tabs [role=tab] {
  flex: none; height: auto; gap: 0.6rem; padding: 0.55rem 1rem 0.55rem 0.6rem; text-align: start;
  border: 2px solid var(--border); border-radius: var(--radius); background: var(--card); box-shadow: none;
}

.child-tabs [role=tab][aria-selected=true] {
  border-color: var(--primary); background: color-mix(in oklab, var(--primary) 9%, var(--card));
}

.child-tabs b, .child-tabs small { display: block; line-height: 1.3 }
.toolbar { display: flex; gap: 0.5rem }
.toolbar > input { flex: 1; min-width: 0 }
.toolbar > select { width: auto }

.verdict-groups { columns: 22rem; column-gap: 1rem }
.verdict-group {
  display: block; break-inside: avoid; overflow: hidden; margin-bottom: 1rem;
  border: 1px solid var(--border); border-radius: var(--radius); background: var(--card);
}

.verdict-group h2 {
  display: flex; align-items: center; gap: 0.5rem; margin: 0; padding: 0.65rem 1rem;
  background: var(--tint); color: var(--ink); font-size: 1.125rem;
}

.verdict-group > h2 + ul { margin: 0; padding: 0; list-style: none }
.verdict-group li { position: relative; display: grid; gap: 0.1rem; margin: 0; padding: 0.65rem 1rem }

/* The stripe says which group a row is in once the heading has scrolled away. */
.verdict-group li, .verdict-group h2 { box-shadow: inset 4px 0 var(--ink) }
.verdict-group li + li { border-top: 1px solid var(--border) }
.verdict-group li:hover { background: color-mix(in oklab, var(--tint) 35%, var(--card)) }
.verdict-group a { color: inherit; font-weight: 500; text-decoration: none }
.verdict-group a::after { content: ""; position: absolute; inset: 0 }
.printed-verdict { display: none }

/* One question */
#standings {
  display: grid; grid-template-columns: repeat(auto-fit, minmax(15rem, 1fr)); gap: 0.75rem;
  padding: 0; list-style: none;
}

#standings li {
  display: grid; align-content: start; gap: 0.2rem; margin: 0; padding: 0.8rem 1.1rem;
  border-radius: var(--radius); background: var(--tint);
}

#standings .verdict { padding: 0; font-size: 1.25rem }

/* Questions */
#ideas .row { --gap: 0.5rem }
#ages { --gap: 0.5rem }

/* Family */
.proposal { --gap: 0.75rem; border-color: var(--primary) }
.proposal dl { display: grid; grid-template-columns: auto minmax(0, 1fr); align-items: baseline; gap: 0.25rem 1rem; margin: 0 }
.proposal dt, .proposal dd { margin: 0 }

/* Differences */
.clashes { display: grid; gap: 0.25rem; padding-inline-start: 0.85rem; border-inline-start: 3px solid var(--primary) }
.clashes .clash { margin: 0; max-width: none; font-weight: 500 }

/* Coming up */
.timeline { display: grid; gap: 1rem; padding: 0; list-style: none }
.timeline > li { display: grid; grid-template-columns: 3.5rem minmax(0, 1fr); gap: 1rem; margin: 0 }
.timeline .list { margin-top: 0.5rem }
.timeline .list a { color: inherit; text-decoration: none }
.timeline .list a:hover { text-decoration: underline }

.calendar-page {
  display: grid; align-self: start; overflow: hidden; text-align: center;
  border: 1px solid var(--border); border-radius: var(--radius); background: var(--card);
}

.calendar-page span { padding: 0.1rem; background: var(--primary); color: var(--primary-foreground); font-size: 0.8rem }
.calendar-page b { padding: 0.15rem; font: 700 1.6rem/1.3 var(--font-heading) }

article h2 a { color: inherit; text-decoration: none }
article h2 a:hover { text-decoration: underline }

@media (max-width: 40rem) {
  .toasts { --toasts-inset: auto 1rem 4.5rem auto }
  nav a { position: relative }
  nav .count { position: absolute; top: 0.1rem; inset-inline-start: calc(50% + 0.4rem); font-size: 0.65rem }
  .child-tabs [role=tab] { flex: 1 0 auto; padding: 0.5rem 0.6rem; text-align: center }
  .child-tabs .avatar, .calendar-page { display: none }
  .timeline > li { grid-template-columns: minmax(0, 1fr) }
  .child-tabs small { font-size: 0.75rem }
  .segmented { width: 100% }
  .segmented > button { flex: 1 1 auto; padding-inline: 0.25rem }
}

@media print {
  .no-print, .child-tabs, .account-menu { display: none }
  :root { color-scheme: light }
  .verdict-groups { columns: 2 }
  .verdict-groups.has-long-row { columns: auto }

  /* A table's header is repeated on each sheet, and Today's has the child's name and the date.
     Any space or border below the last row could spill onto a blank sheet. */
  main:has(.verdict-groups) { display: table; table-layout: fixed; width: 100%; padding-bottom: 0 }
  main:has(.verdict-groups) > header { display: table-header-group; break-inside: avoid }
  main:has(.verdict-groups) h1 { font-size: 1.5rem }
  main:has(.verdict-groups) > header hgroup { padding-bottom: 1rem }
  main:has(.verdict-groups) > :not(header) { margin-block: 0 }
  main:has(.verdict-groups) > :has(.alert), main:has(.verdict-groups) > .alert { margin-bottom: 1rem }

  /* A group may run on to another sheet, away from its heading, so each row has its answer too. */
  .verdict-group { break-inside: auto; overflow: visible; margin: 0; border: 0 }
  .verdict-group + .verdict-group { margin-top: 1rem }
  .verdict-group h2, .verdict-group li { break-inside: avoid; border: 1px solid var(--border) }
  .verdict-group h2 { break-after: avoid }
  .verdict-group li + li { border-top: 0 }
  .verdict-group li { grid-template-columns: minmax(0, 1fr) auto; align-items: baseline; column-gap: 0.5rem }
  .verdict-group li > .printed-verdict ~ * { grid-column: 1 / -1 }
  .printed-verdict { display: block; color: var(--ink); font-size: 0.8rem }
}
