article { gap: 0.5rem; margin-top: 1.75rem }
article h2 { font-size: 1.05rem }
.step {
  display: flex;
  align-items: center;
  gap: 0.5rem;
  padding: 0.625rem 0.875rem;
  border: 1px dashed var(--place);
  border-radius: var(--radius);
  background: var(--card);
}
.step > div:first-child { flex: 1; min-width: 0 }
.step p { font-size: 0.875rem }
.done { border-style: solid; background: var(--place-tint) }
.later {
  --place: var(--muted-foreground);
  border-color: var(--border);
  background: none;
  color: var(--place);
}
.tick { flex: none; width: 1.25rem; height: 1.25rem; color: var(--place) }
