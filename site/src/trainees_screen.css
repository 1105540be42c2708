.matrix :global(th), .matrix :global(th *) { white-space: normal }
.marks { display: inline-flex; gap: 3px; vertical-align: middle }
.marks > span {
  display: grid;
  place-items: center;
  width: 1.625rem;
  height: 1.625rem;
  border-radius: 50%;
  background: var(--muted);
  color: color-mix(in srgb, var(--muted-foreground) 40%, transparent);
  font-size: 0.8125rem;
}
.marks > .filled { background: var(--place); color: var(--background) }
