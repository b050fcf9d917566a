.rescue {
  display: grid;
  gap: 0.5rem;
  padding: 0.75rem 1rem 0.9rem;
  border-top: 3px solid var(--red);
  background: var(--slip);
  box-shadow: var(--slip-shadow);
}

h2 { color: var(--red); font-size: 1.15rem }
p { font-size: 0.95rem }
