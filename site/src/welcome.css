.welcome { max-width: 68rem }
.opening { display: grid; grid-template-columns: 1fr 24rem; gap: 2rem 4rem; align-items: start; padding-block: 1.5rem }
h1 { font-size: clamp(2rem, 4.5vw, 3.1rem); line-height: 1.1 }
.lead { font-size: 1.15em; color: var(--muted-foreground) }
.example .columns { --gap: 1.5rem 3rem }
.example label { max-width: 28rem; font-weight: normal }

.how { display: grid; gap: 0.7rem; margin: 0; padding: 0; list-style: none; counter-reset: step }
.how li { position: relative; margin: 0; padding-inline-start: 2.4rem; counter-increment: step }
.how li::before {
  content: counter(step);
  position: absolute;
  inset-inline-start: 0;
  width: 1.6rem;
  border-radius: 50%;
  background: var(--ochre-wash);
  font-weight: 700;
  line-height: 1.6rem;
  text-align: center;
}

@media (max-width: 56rem) {
  .opening { grid-template-columns: 1fr; padding-block: 0 }
}
