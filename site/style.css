@import "stet/look";

/* The blue and the ochre are those of Berlin's 1920s cooperative estates. Ochre always means the contribution. */
@palette { color: #24558c; gray: warm }

:root {
  /* Many downsizers are retired, so the text is a little larger than usual. */
  --font-size: 1rem;
  --font-heading: "Iowan Old Style", Charter, "Bitstream Charter", Georgia, serif;
  --spacing: 4.5px;
  --radius: 0.6rem;
  --ochre: light-dark(#d9921a, #e8ad45);
  --ochre-wash: light-dark(#fbefd5, #43341a);
}

.brand { display: flex; gap: 0.6rem; align-items: center; color: inherit; font-family: var(--font-heading); font-weight: 700; text-decoration: none }
.brand svg { width: 2rem; height: 1.6rem }
.brand .large { fill: var(--primary) }
.brand .small { fill: var(--ochre) }
.brand .window { fill: var(--background) }

.sign-in { width: 100%; max-width: 24rem; margin-inline: auto }
.signed-out { visibility: hidden }
.sign-in-again { width: 26rem; border: 0; background: none; box-shadow: none }
.sign-in-again[open] { display: grid; gap: 1rem }
.sign-in-again > .row { order: -1 }
.sign-in-again::backdrop { background: var(--background) }
fieldset[name=code] { display: contents }
.own-name { max-width: 11rem; overflow: hidden; text-overflow: ellipsis }
.short-form { max-width: 30rem }
