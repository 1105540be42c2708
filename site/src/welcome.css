.welcome {
  display: flex;
  flex-wrap: wrap;
  align-content: center;
  align-items: center;
  justify-content: center;
  gap: 2rem 4rem;
  min-height: 100dvh;
  padding: 2rem 1rem;
}
.welcome > .stack { max-width: 26rem }
.welcome > :global(.sign-in) { margin: 0 }
h1 { font-size: 2.5rem }
p { font-size: 1.125rem; color: var(--muted-foreground) }
