@import "stet/look";

/* The blue and the ochre are those of Berlin's cooperative estates of the 1920s. */
@palette { color: #24558c; gray: warm }

:root {
  /* Many downsizers are retired, so the text is a little larger than usual. */
  --font-size: 1rem;
  --font-heading: "Iowan Old Style", Charter, "Bitstream Charter", Georgia, serif;
  --spacing: 4.5px;
  --radius: 0.6rem;
  --ochre: light-dark(#d9921a, #e8ad45);
  --ochre-wash: light-dark(#fbefd5, #43341a);
}

/* The frame */

.brand { display: flex; gap: 0.6rem; align-items: center; color: inherit; font-family: var(--font-heading); font-weight: 700; text-decoration: none }
.brand svg { width: 2rem; height: 1.6rem }
.brand .large { fill: var(--primary) }
.brand .small { fill: var(--ochre) }
.brand .window { fill: var(--background) }
.own-name { max-width: 9rem; overflow: hidden; text-overflow: ellipsis }
.badge.count { background: var(--ochre); color: #1c1500; font-weight: 700 }

/* On a tablet, the links need the room. */
@media (max-width: 80rem) {
  .shell:has(nav > :nth-child(5)) .own-name { display: none }
}
@media (max-width: 70rem) {
  .own-name { display: none }
}
@media screen and (min-width: 40rem) and (max-width: 66rem) {
  .shell .brand span, .shell:has(nav > :nth-child(6)) nav svg { position: absolute; width: 1px; height: 1px; overflow: hidden; clip-path: inset(50%) }
}

/* A dialog is drawn beside its button, which may be in a notice or in a table's cell. */
dialog:modal { margin: auto; text-align: start; white-space: normal }

/* Signing in */

.sign-in { width: 100%; max-width: 24rem; margin-inline: auto }
.signed-out { visibility: hidden }
.sign-in-again { width: 26rem; border: 0; background: none; box-shadow: none }
.sign-in-again[open] { display: grid; gap: 1rem }
.sign-in-again > .row { order: -1 }
.sign-in-again::backdrop { background: var(--background) }
fieldset[name=code] { display: contents }

/* Cards */

.pair, .cards { display: grid; gap: 1.25rem }
.pair { grid-template-columns: repeat(auto-fit, minmax(min(100%, 22rem), 1fr)) }
.cards { grid-template-columns: repeat(auto-fill, minmax(min(100%, 21rem), 1fr)); padding: 0; list-style: none }
.cards > li { margin: 0 }
.card.stack { align-content: start }
.short-form { max-width: 30rem }
.invitation { max-width: 42rem }

/* The parts of matches that stand side by side line up, and a title's link covers its whole card. */
.match { position: relative; display: grid; grid-row: span 5; grid-template-rows: subgrid; gap: 1rem }
.match > * { margin: 0 }
.match:hover { border-color: var(--primary) }
.match.my-turn { border-color: var(--ochre); box-shadow: 0 0 0 1px var(--ochre) }
.match h2 a { color: inherit; text-decoration: none }
.match h2 a::after { content: ""; position: absolute; inset: 0 }
.match-foot { color: var(--primary-text) }

.swap-lines { margin-block-end: 1rem; padding-block: 0.4rem }
.swap-line a { font-weight: 600 }

.month-choice { max-width: 30rem }
.month-choice > button { align-self: end }
.payments .card:only-child { max-width: 35rem }
.carry-over { max-width: 58rem }

/* What to do next */

.notice { display: flex; flex-wrap: wrap; gap: 0.75rem 2rem; align-items: center; justify-content: space-between; padding: 1rem 1.4rem }
.notice:not(.warning, .success) { background: color-mix(in oklab, var(--primary) 11%, var(--background)) }
.notice > p { flex: 1 1 20rem }
.notice :is(button, .button):not(.primary, dialog *) { background: var(--card); box-shadow: inset 0 0 0 1px var(--input) }

/* Text and figures */

.eyebrow { color: var(--muted-foreground); font-size: 0.8em; font-weight: 600; letter-spacing: 0.05em; text-transform: uppercase }
.facts { display: flex; flex-wrap: wrap; gap: 0.4rem; align-content: start }
.typed { overflow-wrap: anywhere; white-space: pre-line }
.under { display: block; color: var(--muted-foreground); font-weight: normal }
.payment { max-width: none; font-size: 1.15em }
.outcome { color: var(--muted-foreground) }
.outcome b { color: var(--foreground); font-family: var(--font-heading); font-size: 2em; line-height: 1 }

.figures { display: block; margin: 0 }
.figures > div { display: flex; gap: 1.5rem; justify-content: space-between; padding-block: 0.5rem; border-top: 1px solid var(--border) }
.figures dt { color: var(--muted-foreground); font-weight: normal }
.figures dd { margin: 0; font-variant-numeric: tabular-nums; font-weight: 600; overflow-wrap: anywhere; text-align: end }

@media print {
  main button { display: none }
}
