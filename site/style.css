@import "stet/look";

/* The blue and the ochre are those of Berlin's 1920s cooperative estates. Ochre always means the contribution. */
@palette { color: #24558c; gray: warm }

:root {
  /* Many downsizers are retired, so the text is a little larger than usual. */
  --font-size: 1rem;
  --font-heading: "Iowan Old Style", Charter, "Bitstream Charter", Georgia, serif;
  --spacing: 4.5px;
  --radius: 0.6rem;
  --ochre: light-dark(#d9921a, #e8ad45);
  --ochre-wash: light-dark(#fbefd5, #43341a);
}

.brand { display: flex; gap: 0.6rem; align-items: center; color: inherit; font-family: var(--font-heading); font-weight: 700; text-decoration: none }
.brand svg { width: 2rem; height: 1.6rem }
.brand .large { fill: var(--primary) }
.brand .small { fill: var(--ochre) }
.brand .window { fill: var(--background) }

.sign-in { width: 100%; max-width: 24rem; margin-inline: auto }
.signed-out { visibility: hidden }
.sign-in-again { width: 26rem; border: 0; background: none; box-shadow: none }
.sign-in-again[open] { display: grid; gap: 1rem }
.sign-in-again > .row { order: -1 }
.sign-in-again::backdrop { background: var(--background) }
fieldset[name=code] { display: contents }
.own-name { max-width: 11rem; overflow: hidden; text-overflow: ellipsis }
.short-form { max-width: 30rem }
.invitation { max-width: 42rem }

/* Two cards of the same width, one above the other on a phone. */
.pair { display: grid; grid-template-columns: repeat(auto-fit, minmax(min(100%, 22rem), 1fr)); gap: 1.25rem }
.card.stack { align-content: start }
.eyebrow { color: var(--muted-foreground); font-size: 0.8em; font-weight: 600; letter-spacing: 0.05em; text-transform: uppercase }
.facts { display: flex; flex-wrap: wrap; gap: 0.4rem }
.typed { overflow-wrap: anywhere; white-space: pre-line }

.figures { display: block; margin: 0 }
.figures > div { display: flex; justify-content: space-between; gap: 1.5rem; padding-block: 0.5rem; border-top: 1px solid var(--border) }
.figures dt { color: var(--muted-foreground); font-weight: normal }
.figures dd { margin: 0; font-variant-numeric: tabular-nums; font-weight: 600; overflow-wrap: anywhere; text-align: end }

.cards { display: grid; grid-template-columns: repeat(auto-fill, minmax(min(100%, 21rem), 1fr)); gap: 1.25rem; margin: 0; padding: 0; list-style: none }
.cards > li { margin: 0 }
.notice { display: flex; flex-wrap: wrap; gap: 0.75rem 2rem; align-items: center; justify-content: space-between }
.under { display: block; color: var(--muted-foreground) }
.outcome { color: var(--muted-foreground) }
.outcome b { color: var(--foreground); font-family: var(--font-heading); font-size: 2em; line-height: 1 }

/* The link in a match's title covers its whole card. */
.match { position: relative }
.match:hover { border-color: var(--primary) }
.match h2 a { color: inherit; text-decoration: none }
.match h2 a::after { content: ""; position: absolute; inset: 0 }
.match.my-turn { border-color: var(--ochre); box-shadow: 0 0 0 1px var(--ochre) }
.match-foot { color: var(--primary-text) }
.swap-line a { font-weight: 600 }
.payment { font-size: 1.15em }

@media print {
  main button, .progress { display: none }
}
