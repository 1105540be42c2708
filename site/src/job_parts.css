.day-tile {
  display: grid;
  flex: none;
  width: 3.5rem;
  overflow: hidden;
  border: 1px solid var(--border);
  border-radius: var(--radius);
  background: var(--card);
  text-align: center;
}
.day-tile span {
  background: var(--primary);
  color: var(--primary-foreground);
  font-size: 0.75rem;
  font-weight: 600;
  letter-spacing: 0.06em;
  text-transform: uppercase;
}
.day-tile strong { font-size: 1.5rem; line-height: 2.25rem }

.facts {
  display: flex;
  flex-wrap: wrap;
  gap: 0.125rem 1rem;
  margin-top: 0.25rem;
  padding: 0;
  color: var(--muted-foreground);
}
.facts li { display: flex; align-items: center; gap: 0.375rem; margin: 0; overflow-wrap: anywhere }
