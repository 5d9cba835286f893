@import "stet/look";

@palette { color: #0f766e; gray: warm }

:root { --font-heading: "Iowan Old Style", Charter, Georgia, serif }

/* The date control takes its color from whether the page shows the past, today or the future. */
.era-past { --era: light-dark(#92580f, #e5b26a) }
.era-present { --era: var(--primary-text) }
.era-future { --era: light-dark(#6244c5, #b7a4f7) }

.shell > header { padding-inline: 1.25rem }

.workspace {
  display: flex;
  flex-direction: column;
  height: calc(100dvh - var(--look-bars));
}

.listing {
  display: flex;
  flex-direction: column;
  gap: 0.75rem;
  height: 100%;
  min-height: 0;
  padding: 1rem 1.25rem;
}

/* A list is nearly all links, so they only look like links under the pointer. */
td a:not(.badge) { color: inherit }
.workspace a { text-decoration: none }
.workspace a:hover { text-decoration: underline }
.row-link { font-weight: 600 }

.person { display: inline-flex; align-items: center; gap: 0.6rem }
