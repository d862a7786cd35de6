figure { width: min(100%, 42rem); margin: 0.5rem auto 0 }
figcaption { margin-top: 1rem; font-size: 1rem; text-align: center }
figcaption strong { color: var(--foreground); white-space: nowrap }

.desktop {
  display: flex;
  flex-wrap: wrap;
  place-content: center;
  align-items: center;
  gap: 0.75rem;
  min-height: 18rem;
  margin-inline: 7%;
  padding: 1rem;
  border: 0.7rem solid #2b2e35;
  border-radius: 1rem 1rem 0 0;
  background: linear-gradient(160deg, #bfe9e2, #4fa9a2 60%, #1f6f70);
}

.keyboard { height: 1rem; border-radius: 0.2rem 0.2rem 1rem 1rem; background: #b9bec6 }

.window {
  overflow: hidden;
  border-radius: 0.5rem;
  background: var(--card);
  box-shadow: 0 0.4rem 1rem #0003;
}

.name { display: block; padding: 0.25rem 0.6rem; background: var(--secondary); font-size: 0.85rem }
.blocks { display: grid; grid-template-columns: repeat(4, 1.3rem); gap: 0.2rem; padding: 0.6rem }
.blocks i { aspect-ratio: 1; border-radius: 0.25rem; background: var(--series, var(--input)) }

@media (forced-colors: active) {
  .window { border: 1px solid }
  .blocks i, .keyboard { background: CanvasText }
}
