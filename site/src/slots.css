.slot { display: grid; align-content: start; gap: 0.5rem; min-width: 0 }
.slot h2 { margin: 0; font-size: 1rem }
.full {
  gap: 0.75rem;
  padding: 1rem;
  border: 1px solid var(--border);
  border-top: 3px solid var(--place);
  border-radius: var(--radius);
  background: var(--card);
}

/* A proposal is only penciled in, so its outline is dashed until a senior confirms it. */
.seat {
  display: flex;
  align-items: center;
  gap: 0.625rem;
  min-height: 3.5rem;
  padding: 0.375rem 0.75rem;
  border: 1px dashed var(--place);
  border-radius: var(--radius);
  overflow-wrap: anywhere;
}
.seat small { display: block; color: var(--muted-foreground) }
.confirmed, .completed, .needs_another { border-style: solid; background: var(--place-tint) }
.not_completed { border: 1px solid var(--border) }
.vacant { border-color: var(--border); color: var(--muted-foreground) }
.passed { color: var(--muted-foreground) }

@media (width < 48rem) {
  .brief { grid-template-columns: 4.5rem 1fr; align-items: center }
  .brief .seat { min-height: 2.75rem; padding-block: 0.125rem }
}
