@import "stet/look";

@palette { color: #0f766e; gray: warm }

:root { --font-heading: "Iowan Old Style", Charter, Georgia, serif }

/* The date control takes its color from whether the page shows the past, today or the future. */
.era-past { --era: light-dark(#92580f, #e5b26a) }
.era-present { --era: var(--primary-text) }
.era-future { --era: light-dark(#6244c5, #b7a4f7) }

.shell > header { padding-inline: 1.25rem }
.brand { white-space: nowrap }
@media (max-width: 40rem) { .shell > header { column-gap: 0.25rem; padding-inline: 0.75rem } }

.listing, .side-pane { display: flex; flex-direction: column; padding: 1rem 1.25rem }
.listing { gap: 0.75rem }
.side-pane { gap: 1.4rem; overflow-wrap: anywhere }
.side-pane .list > li { padding-block: 0.5rem }
.side-pane .list > li > div > a { color: inherit; font-weight: 600 }
.side-pane .list small { white-space: normal }
.side-pane .link { flex: none; white-space: nowrap }

.side-pane h3 {
  margin: 0 0 0.4rem;
  color: var(--muted-foreground);
  font: 600 0.72rem var(--font-sans);
  letter-spacing: 0.06em;
  text-transform: uppercase;
}

/* On a wide screen the page fills the window, and each pane scrolls by itself. */
@media screen and (min-width: 56rem) {
  .workspace { display: flex; flex-direction: column; height: calc(100dvh - var(--look-bars)) }
  .beside { flex: 1; min-height: 0 }
  .listing, .side-pane { height: 100%; min-height: 0 }
  .side-pane { overflow-y: auto; background: var(--card) }
}

/* A list is nearly all links, so they only look like links under the pointer. */
td a:not(.badge) { color: inherit }
.workspace a { text-decoration: none }
.workspace a:hover { text-decoration: underline }
.row-link { font-weight: 600 }

.person { display: inline-flex; align-items: center; gap: 0.6rem }

/* A cell cuts off its end, so the name of someone who is acting gives way to the mark. A phone's
   cells wrap instead. */
@media (min-width: 30rem) {
  td .marked { display: flex; align-items: baseline; gap: 0.3em }
  td .marked > span { flex: none }
  td .marked > a { overflow: hidden; text-overflow: ellipsis }
}

/* Each department's colors. They match the look's hue-1 to hue-6, which only style badges. */
.tone-0 { --tint: var(--secondary); --ink: var(--muted-foreground) }
.tone-1 { --tint: var(--tint-1); --ink: var(--ink-1) }
.tone-2 { --tint: var(--tint-2); --ink: var(--ink-2) }
.tone-3 { --tint: var(--tint-3); --ink: var(--ink-3) }
.tone-4 { --tint: var(--tint-4); --ink: var(--ink-4) }
.tone-5 { --tint: var(--tint-5); --ink: var(--ink-5) }
.tone-6 { --tint: var(--tint-6); --ink: var(--ink-6) }

.swatch { width: 0.8rem; height: 0.8rem; border: 2px solid var(--ink); border-radius: 50%; background: var(--tint) }
.note { display: block; color: var(--muted-foreground); font-style: italic }

dialog.editor { width: 34rem }
.editor form { display: grid; grid-template-columns: 1fr 1fr; gap: 0.75rem; align-items: start }
.editor form > :not(.half) { grid-column: 1 / -1 }
@media (max-width: 30rem) { .editor .half { grid-column: 1 / -1 } }
.editor h2 { margin: 0; overflow-wrap: anywhere }
.editor .reach { color: var(--primary-text); font-weight: 600; overflow-wrap: anywhere }

/* A small arrow says that the field has a list. */
input.picker {
  padding-right: 2rem;
  background-image: conic-gradient(from -45deg at bottom, var(--muted-foreground) 90deg, transparent 0);
  background-position: right 0.8rem center;
  background-size: 10px 5px;
  background-repeat: no-repeat;
}

.picker-list [role=listbox] { max-height: 15rem; overflow-y: auto }
.handover { padding: 0.6rem 0.8rem; border: 0; border-radius: var(--radius); background: var(--warning-soft) }
.handover legend { float: left; width: 100%; margin: 0; font-size: 1em }
.reports { overflow-wrap: anywhere }
.reports p { margin: 0 0 0.25rem; font-weight: 500 }
.reports ul { margin: 0; padding-inline-start: 1.25rem }
.reports small { display: block }

.toolbar { --gap: 0.25rem; flex-wrap: nowrap }

@media (max-width: 24rem) {
  .brand { white-space: normal; line-height: 1 }
  .toolbar { --gap: 0rem }
}

.data-menu { --gap: 0.4rem }
.data-menu button { width: 100%; justify-content: start }

.sample-notice { margin: 0; padding: 0.35rem 1.25rem; border-bottom: 1px solid var(--border); font-size: 0.85rem }
.listing > .empty { gap: 0.75rem; margin-block: auto }
.chart-bar { --gap: 0.4rem }
.outline { flex: 1; min-height: 0; max-width: 44rem }

/* Deep in the outline, the indent stops growing, so that "Acting:" always has room. */
.outline .tree-arrow { padding-inline-start: min(var(--depth) * 1rem + 6px, 100% - 9.75rem) }
