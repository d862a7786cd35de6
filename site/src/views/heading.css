h1 {
  font: 500 clamp(1.8rem, 4vw, 2.6rem) / 1.1 var(--font-display);
  letter-spacing: -0.02em;
  outline: none;
  /* Taking the focus then scrolls all the way to the top. */
  scroll-margin-top: 100vh;
}

hgroup p { margin-top: 0.5rem; font-size: 1.05rem }
