section > header { flex-wrap: nowrap; align-items: start }
.queue {
  padding: 0.75rem 1rem;
  border: 1px solid var(--border);
  border-radius: var(--radius);
  background: var(--card);
}
.queue > p { padding-block: 0.375rem }
.mine { color: var(--place); font-weight: 700 }
