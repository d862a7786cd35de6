.tiles { display: grid; grid-template-columns: 1fr 1fr; gap: 0.75rem }
.tiles.many { grid-template-columns: repeat(auto-fill, minmax(min(11rem, 45%), 1fr)) }

.tile {
  position: relative;
  display: flex;
  flex-direction: column;
  align-items: start;
  gap: 0.125rem;
  width: auto;
  padding: clamp(0.9rem, 2.5vw, 1.75rem);
  border: 1px solid var(--border);
  border-radius: 1rem;
  background: var(--card);
  cursor: pointer;
  transition: border-color 0.15s, background 0.15s;
}

.tile:hover { border-color: var(--ring) }

.tile:has(:checked) {
  border-color: var(--ring);
  background: var(--selected);
  box-shadow: 0 0 0 1px var(--ring);
}

.tile input { position: absolute; top: 0.9rem; right: 0.9rem }
.tile strong { font-size: 1.05rem; font-weight: 600; line-height: 1.3 }

.picture {
  display: grid;
  margin-bottom: 0.4em;
  padding: 0.4em;
  border-radius: 0.5em;
  background: var(--selected);
  color: var(--primary-text);
  font-size: 1.75rem;
}

.tile:has(:checked) .picture { background: var(--primary); color: var(--primary-foreground) }

.many .tile { padding: 0.8rem }
.many .tile strong { font-size: 0.9rem }
.many .picture { font-size: 1.1rem }
