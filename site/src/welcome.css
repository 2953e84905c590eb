.welcome {
  display: grid;
  place-content: center;
  align-items: center;
  gap: 2rem 4rem;
  min-height: 100dvh;
  padding: 1.5rem;
}
h1 { font-size: clamp(1.8rem, 5vw, 2.6rem) }
p { color: var(--muted-foreground); font-size: 1.1rem }

@media (min-width: 56rem) {
  .welcome { grid-template-columns: minmax(0, 36rem) 22rem }
}
