article { gap: 0.5rem; margin-top: 1.75rem }
article h2 { font-size: 1.05rem }
.step {
  display: grid;
  align-content: start;
  gap: 0.25rem;
  padding: 0.625rem 0.875rem;
  border: 1px dashed var(--place);
  border-radius: var(--radius);
  background: var(--card);
  overflow-wrap: anywhere;
}
.step p { margin: 0; font-size: 0.875rem }
.turn + :is(.turn, p) { padding-top: 0.25rem; border-top: 1px solid var(--border) }
.tools { gap: 0.375rem; margin-top: 0.25rem }
.tools:empty { display: none }
.done { border-style: solid; background: var(--place-tint) }
.later {
  --place: var(--muted-foreground);
  border-color: var(--border);
  background: none;
  color: var(--place);
}
.tick { flex: none; width: 1.25rem; height: 1.25rem; color: var(--place) }
