dialog.import { display: flex; flex-direction: column; gap: 0.75rem; width: 46rem; overflow-wrap: anywhere }
dialog.import > :global(*) { margin-block: 0 }

/* The preview scrolls by itself, so that the date, the tick and Save stay in view. */
.findings { min-height: 6rem; overflow-y: auto }
.findings > p { margin: 0 0 0.5rem }
.findings h3 { margin: 1rem 0 0.25rem; font-size: 1rem }
.findings .list > li { padding-block: 0.35rem }
.findings .list small { white-space: normal }
.summary { color: var(--primary-text); font-weight: 600 }
.stopped ul { margin: 0.4rem 0 0; padding-inline-start: 1.1rem }
