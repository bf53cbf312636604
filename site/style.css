@import "stet/look";

/* Sealing wax, on paper. */
@palette { color: #7d2e2a; gray: warm }

:root {
  --font-heading: "Iowan Old Style", "Palatino Linotype", Palatino, Charter, Georgia, serif;
  --font-size: 16px;
  --radius: 5px;
  --background: light-dark(#fbf8f2, #191614);
  --paper: light-dark(#f1e9da, #2a2420);
}

h1, h2, h3, .brand { font-family: var(--font-heading); font-weight: 600; letter-spacing: 0 }
h1 { font-size: 2rem }
h2 { font-size: 1.3rem }
main { overflow-wrap: break-word }
.lead { max-width: 42rem; font-size: 1.1rem; line-height: 1.6; color: var(--muted-foreground) }
.prose { max-width: 42rem; white-space: pre-line; line-height: 1.6 }
td .badge { margin-inline-start: .5rem }
.reading { max-width: 46rem }
.flow > section { border-top: 1px solid var(--border) }
blockquote.prose { padding-inline-start: .85rem; border-inline-start: 3px solid var(--border); color: var(--foreground) }
[role=tabpanel] { padding-top: 1.5rem }
input[role=combobox] { width: 100% }
.short { max-width: 36rem }
.pair { display: grid; grid-template-columns: repeat(auto-fit, minmax(10rem, 1fr)); gap: 1rem; align-items: start }

/* Signing in */
.porch { padding-top: 12vh }
.welcome { display: grid; grid-template-columns: repeat(auto-fit, minmax(min(20rem, 100%), 1fr)); gap: 3rem; align-items: center; align-content: center; max-width: 60rem; min-height: 100dvh; margin-inline: auto; padding: 2rem 1.5rem }
.welcome h1 { font-size: 2.8rem; line-height: 1.1 }
.welcome svg { width: 3rem; height: 3rem; stroke-width: 1.25; color: var(--primary-text) }
.sign-in { width: 100%; max-width: 24rem; margin-inline: auto }
.signed-out { visibility: hidden }
.sign-in-again { width: 26rem; border: 0; background: none; box-shadow: none }
.sign-in-again[open] { display: grid; gap: 1rem }
.sign-in-again > .row { order: -1 }
.sign-in-again::backdrop { background: var(--background) }
fieldset[name=code] { display: contents }

/* Items */
.catalog { display: grid; grid-template-columns: repeat(auto-fill, minmax(min(13rem, 45%), 1fr)); gap: 1rem; padding: 0; list-style: none }
.catalog > li { position: relative; display: flex; flex-direction: column; gap: .35rem; margin: 0; padding: .75rem }
.catalog h2 { margin: .4rem 0 0; font-size: 1.1rem; line-height: 1.3 }
.catalog h2 a { color: inherit; text-decoration: none }
.catalog h2 a::after { content: ""; position: absolute; inset: 0 }
.catalog > li:hover { border-color: var(--primary) }
.catalog p { margin: 0; font-size: .875rem }
.catalog .whereabouts { margin-top: auto; padding-top: .5rem; border-top: 1px solid var(--border) }
.picture { display: grid; place-items: center; width: 100%; aspect-ratio: 16 / 9; border-radius: 3px; background: var(--paper); color: var(--muted-foreground) }
img.picture { object-fit: cover }
.plate { background: var(--paper) }
.plate img { width: 100%; min-height: 12rem; max-height: 75vh; object-fit: contain }
.picture svg { width: 2.5rem; height: 2.5rem; stroke-width: 1 }
.item-line { display: flex; flex: 1; flex-direction: row; gap: .75rem; align-items: center; min-width: 0 }
.item-line .picture { flex: none; width: 2.75rem; aspect-ratio: 1 }
.item-line svg { width: 1.35rem; height: 1.35rem; stroke-width: 1.5 }
.item-line a { display: block; font-weight: 500; color: inherit; text-decoration: none }
.item-line a:hover { text-decoration: underline }
.rank { flex: none; min-width: 1.25rem; font: 600 1.2rem var(--font-heading); color: var(--primary-text); text-align: center }

/* The tree */
.beside { display: grid; grid-template-columns: repeat(auto-fit, minmax(min(20rem, 100%), 1fr)); gap: 1.5rem; align-items: start }
.outline { max-height: 75vh; padding: .5rem; border: 1px solid var(--border); border-radius: var(--radius); background: var(--card) }
@media (max-width: 40rem) { .outline { max-height: 42vh } }
.outline-name { flex: 1; overflow: hidden; text-overflow: ellipsis }
.chance strong { white-space: nowrap }
.trace { max-width: 30rem; padding: 0; list-style: none }
.trace li { position: relative; display: flex; gap: 1rem; justify-content: space-between; margin: 0; padding: 0 0 .85rem 1.5rem }
.trace li:last-child { padding-bottom: 0; color: var(--primary-text) }
.trace li::before { content: ""; position: absolute; top: .45rem; left: 0; width: 9px; height: 9px; border-radius: 50%; background: var(--primary-text) }
.trace li:not(:last-child)::after { content: ""; position: absolute; top: .7rem; left: 4px; height: 100%; border-left: 1px solid var(--primary-text) }
.trace small { display: block; color: var(--muted-foreground) }
.trace b { font: 600 1.05rem var(--font-heading); white-space: nowrap }
.descent { display: flex; flex-wrap: wrap; gap: .5rem 1rem; align-items: center; justify-content: space-between; padding: .75rem 1rem; border-radius: var(--radius); background: var(--paper) }
.descent p { margin: 0; font-family: var(--font-heading); font-size: 1.1rem }

/* Things to do */
.steps { display: grid; margin-top: 1.75rem; gap: 1.75rem; max-width: 46rem; padding: 0; list-style: none }
.steps > li { display: grid; grid-template-columns: auto minmax(0, 1fr); gap: 1rem; margin: 0; --gap: .5rem }
.steps h3 { font-size: 1.15rem; line-height: 2rem }
.step-mark { display: grid; place-items: center; width: 2rem; height: 2rem; border: 1px solid var(--input); border-radius: 50%; font-family: var(--font-heading) }
.done > .step-mark { border-color: var(--primary); background: var(--primary); color: var(--primary-foreground) }
.inline-form { display: flex; flex-flow: row wrap; gap: .75rem; align-items: end }
.inline-form > button { align-self: end }
.kept > li { align-items: center }
.kept .item-line { flex-basis: 14rem }
.kept .deadline { flex-basis: 100% }
.parcel p { margin: 0 }
.whats-left .stats { grid-template-columns: repeat(auto-fit, minmax(9rem, 1fr)); column-gap: 1.25rem }
.parcel a { font: 600 1.1rem var(--font-heading); color: inherit }

/* Changes */
.change { padding-block: .35rem }
.change b { font-weight: 500 }
.change small { display: block; color: var(--muted-foreground); white-space: pre-line }

/* The draw */
.rules { max-width: 42rem }
.rules dt { font: 600 1.15rem var(--font-heading); color: var(--foreground) }
.rules dd { margin: .25rem 0 1.25rem; line-height: 1.6; color: var(--muted-foreground) }
.fingerprint { display: block; margin-top: .5rem; padding: .75rem 1rem; background: var(--paper); overflow-wrap: anywhere }
.round ol { margin: .5rem 0 1rem; padding: 0; list-style: none }
.round li { display: grid; grid-template-columns: 2rem 1fr 1.3fr; gap: .75rem; align-items: center; margin: 0; padding-block: .6rem; border-top: 1px solid var(--border) }
.round small { display: block; color: var(--muted-foreground) }
