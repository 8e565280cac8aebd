.hero {
  display: flex;
  flex-wrap: wrap;
  gap: 2.5rem 4rem;
  align-items: center;
  justify-content: center;
  padding: clamp(2rem, 8vw, 13vh) max(1.25rem, 50% - 35rem);
  background: radial-gradient(circle at 78% 50%, #17536f, var(--deep-water) 60%);
  color: white;
}

.hero > div:first-child { flex: 1 1 24rem }
.brand { display: flex; gap: 0.5rem; align-items: center; color: #8fd8f7; font-size: 1.1rem; font-weight: 700 }
h1 { margin: 1rem 0; font-size: clamp(1.9rem, 4.4vw, 3.1rem); line-height: 1.1 }
.pitch { max-width: 34rem; margin-bottom: 1.75rem; color: #cfe3ee; font-size: 1.15rem }

.hero .row { max-width: 28rem }

.hero button {
  flex: auto;
  min-height: 3rem;
  padding-inline: 1.4rem;
  border: 1px solid #ffffff66;
  background: transparent;
  color: white;
  font-size: 1.05rem;
}

.hero button.start { border-color: transparent; background: #f4b679; color: var(--deep-water); font-weight: 700 }
.hero button:hover { border-color: white }

.meter { width: 22rem }

@keyframes creep {
  to { transform: rotate(1turn) }
}

@media not (prefers-reduced-motion) {
  .meter :global(.needle) { animation: creep 24s linear infinite }
}

.steps {
  display: grid;
  grid-template-columns: repeat(auto-fit, minmax(15rem, 1fr));
  gap: 2rem;
  padding: 1.5rem 0;
  list-style: none;
}

.steps li { padding-top: 1rem; border-top: 4px solid var(--copper); color: var(--muted-foreground) }
.steps h2 { margin-bottom: 0.3rem; color: var(--foreground); font-size: 1.15rem }
.steps h2::before { content: counter(list-item) ". " }
