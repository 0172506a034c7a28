@import "stet/look";

/* The colors are those of airport signs: navy, with yellow for what to look at. */
@palette { color: #1d4f9c; gray: cool }

:root { --navy: #12213d; --sign: #ffcc33; --radius: 0.6rem }

/* The frame */
.shell > header { background: var(--navy); color: white; border: 0 }
.shell > header .brand svg { background: var(--sign); color: var(--navy) }
.shell > header nav [aria-current] { background: #ffffff1f }
.shell > header nav [aria-current] svg { color: var(--sign) }
.me { display: flex; align-items: center; gap: 0.5rem; color: inherit; text-decoration: none }
.me > .wide-only { max-width: 16vw; overflow: hidden; text-overflow: ellipsis; white-space: nowrap }
/* On a tablet, an admin's six links leave no room for the names. */
@media (48rem <= width < 66rem) {
  .shell > header:has(nav a:nth-child(6)) :is(.brand > span, .me > .wide-only) { display: none }
}
.short-form { max-width: 28rem }
.long-form { max-width: none }
h1 .badge { letter-spacing: 0 }
/* These hold names and other typed text, which may have no spaces to wrap at. */
hgroup, .workbench :is(p, small) { overflow-wrap: anywhere }
.fields { display: grid; grid-template-columns: repeat(auto-fit, minmax(9rem, 14rem)); gap: 0.75rem 1rem }
@media (width < 40rem) { .fields { grid-template-columns: repeat(2, minmax(0, 1fr)) } }
.facts { display: flex; flex-wrap: wrap; gap: 0.5rem 2rem; margin: 0 }
.facts dt { color: var(--muted-foreground); font-size: 0.85em; font-weight: 400 }
.facts dd { margin: 0; font-weight: 600 }

/* Signing in */
.welcome { display: grid; align-items: center; align-content: start; gap: 1.5rem; min-height: 100dvh }
@media (width >= 60rem) { .welcome { grid-template-columns: 1.1fr 1fr; align-content: stretch } }
.pitch {
  align-self: stretch; display: grid; align-content: center; gap: 1.25rem;
  padding: clamp(1.5rem, 6vw, 6rem); background: var(--navy); color: white;
}
.pitch > * { max-width: 30rem; margin: 0 }
.pitch h1 { font-size: clamp(1.75rem, 4vw, 3rem); line-height: 1.1 }
.pitch > p { font-size: 1.1rem }
.pitch .things { color: var(--foreground) }
@media (width < 60rem) { .pitch .things { display: none } }
.wordmark { display: flex; align-items: center; gap: 0.5rem; color: var(--sign); font-weight: 700 }
.welcome .sign-in { width: calc(100% - 2rem); margin-bottom: 1.5rem }
.sign-in { width: 100%; max-width: 24rem; margin-inline: auto }
.signed-out { visibility: hidden }
.sign-in-again { width: 26rem; border: 0; background: none; box-shadow: none }
.sign-in-again[open] { display: grid; gap: 1rem }
.sign-in-again > .row { order: -1 }
.sign-in-again::backdrop { background: var(--background) }
fieldset[name=code] { display: contents }

/* Objects and their colors */
[data-color] { --ink: white }
[data-color=black] { --paint: #1b1d22 }
[data-color=gray] { --paint: #6b7280 }
[data-color=silver] { --paint: linear-gradient(135deg, #eef1f4, #a9b1bb); --ink: #1b1d22 }
[data-color=white] { --paint: white; --ink: #1b1d22 }
[data-color=brown] { --paint: #7c4a24 }
[data-color=gold] { --paint: linear-gradient(135deg, #f3dc8c, #b98d24); --ink: #1b1d22 }
[data-color=yellow] { --paint: #fde03c; --ink: #1b1d22 }
[data-color=orange] { --paint: #f7902b; --ink: #1b1d22 }
[data-color=red] { --paint: #cf2e2e }
[data-color=pink] { --paint: #f7a8c8; --ink: #1b1d22 }
[data-color=purple] { --paint: #7c44b8 }
[data-color=blue] { --paint: #2563c9 }
[data-color=green] { --paint: #21834a }
[data-color=multi] { --paint: conic-gradient(#f88, #fd6, #8d9, #8bf, #d9f, #f88); --ink: #1b1d22 }

.tile {
  display: inline-grid; place-items: center; flex: none;
  width: var(--tile, 2.5rem); height: var(--tile, 2.5rem); border-radius: 25%;
  background: var(--paint, var(--muted)); color: var(--ink, var(--muted-foreground));
  box-shadow: inset 0 0 0 1px #88888866; print-color-adjust: exact;
}
.tile svg { width: 60%; height: 60% }
svg.outline { fill: none; stroke: currentColor; stroke-width: 2; stroke-linecap: round; stroke-linejoin: round }

.thing { display: flex; align-items: center; gap: 0.7rem; min-width: 0; overflow-wrap: anywhere }
.thing strong { font-weight: 600 }
.thing small { display: block; color: var(--muted-foreground); font-size: 0.9em; font-weight: 400 }
.things { margin: 0; list-style: none }
.facts + .things { margin-top: 1.25rem }
.things > li {
  display: flex; flex-wrap: wrap; align-items: center; justify-content: space-between; gap: 0.5rem;
  margin: 0; padding: 0.6rem; border-radius: var(--radius); background: var(--card);
}
.owner { margin-inline-start: auto; text-align: end }
.disposal { overflow-wrap: anywhere }
.chips { display: flex; flex-wrap: wrap; gap: 0.35rem 0.9rem; padding-block: 0.2rem }
.thing-chip { --tile: 1.6rem; display: inline-flex; align-items: center; gap: 0.4rem; white-space: nowrap }
.thing-chip:has(del) { color: var(--muted-foreground) }
.thing-chip:has(del) .tile { opacity: 0.4 }

/* Listing objects in a form */
.things-editor { display: grid; gap: 1rem; align-items: start }
@media (width >= 60rem) { .things-editor { grid-template-columns: 1fr 1fr; align-items: stretch } }

/* The gray plastic tray that goes through the scanner. */
.tray-bin {
  display: grid; align-content: start; gap: 0.5rem; padding: 0.6rem; border-radius: 1.1rem;
  border: 4px solid #7686a066; background: #7686a033;
  box-shadow: inset 0 2px 6px #00000022;
}
.tray-bin:has(> p:only-child) { place-content: center; min-height: 5rem; text-align: center }
.kinds { display: grid; grid-template-columns: repeat(auto-fill, minmax(5.25rem, 1fr)); gap: 0.4rem }
.kinds button { position: relative; flex-direction: column; gap: 0.3rem; height: auto; padding: 0.6rem 0.1rem; font-size: 0.75rem }
.kinds .count {
  position: absolute; inset-block-start: 0.2rem; inset-inline-end: 0.2rem; min-width: 1.15rem;
  border-radius: 1rem; background: var(--sign); color: var(--navy); line-height: 1.15rem;
}
@media (width < 40rem) {
  .kinds { grid-template-columns: repeat(4, minmax(0, 1fr)); gap: 0.25rem }
  .kinds button { font-size: 0.68rem; white-space: normal; line-height: 1.1 }
}
.kinds svg { width: 1.4rem; height: 1.4rem; color: var(--primary-text) }
.thing-row {
  display: grid; grid-template-columns: auto 1fr auto; align-items: center; gap: 0.5rem 0.75rem;
  padding: 0.75rem; border-radius: var(--radius); background: var(--card);
}
.thing-fields { grid-column: 1 / -1; display: flex; flex-wrap: wrap; align-items: start; gap: 0.6rem 1rem }
.thing-fields > :last-child { flex: 1 1 20rem }
.thing-fields > :last-child input { width: 100% }
.swatches { display: flex; flex-wrap: wrap; gap: 0.45rem; padding-block: 0.2rem }
.swatches input {
  appearance: none; width: 1.65rem; height: 1.65rem; margin: 0; border-radius: 50%;
  border: 1px solid #88888888; background: var(--paint); cursor: pointer;
}
.swatches input:checked { box-shadow: 0 0 0 2px var(--card), 0 0 0 4px var(--foreground) }
.tag-notice { position: sticky; bottom: 4.5rem }
.logged {
  display: flex; align-items: center; gap: 0.75rem; padding: 1rem; border-radius: var(--radius);
  max-width: none; background: var(--sign); color: var(--navy);
}
.logged strong { font-size: 1.4rem }

/* A traveler's claims */
.claim-card { color: inherit; text-decoration: none }
.claim-card:hover { border-color: var(--primary) }
.halves { display: grid; grid-template-columns: repeat(auto-fit, minmax(min(22rem, 100%), 1fr)); gap: 1.5rem; align-items: start }
.news { display: flex; gap: 1rem; padding: 1.25rem; border-radius: var(--radius); background: var(--navy); color: white }
.news > svg { flex: none; width: 2.25rem; height: 2.25rem; color: var(--sign) }
.news h2 { font-size: 1.3rem; color: inherit }
.news p { margin-top: 0.25rem; white-space: pre-line; overflow-wrap: anywhere }
.news.ready { background: var(--sign); color: var(--navy) }
.news.ready > svg { color: inherit }
.card.waiting { border-color: var(--sign); box-shadow: 0 0 0 1px var(--sign) }
.waiting .things { grid-template-columns: repeat(auto-fill, minmax(min(14rem, 100%), 1fr)) }

/* A clerk's view of a claim */
.workbench { display: grid; gap: 1.5rem; align-items: start }
.workbench > * { min-width: 0 }
@media (width >= 60rem) { .workbench { grid-template-columns: 21rem 1fr } }
.plain-rows { display: grid; gap: 0.75rem; padding: 0 }
.plain-rows > li { padding: 0 }
.match-heading, .match-footing { display: flex; justify-content: space-between; align-items: start; gap: 1rem }
.workbench article p { margin: 0; max-width: none }
.match-heading h3 { margin: 0; font-size: 1.15rem }
.match-heading h3 a { color: inherit; text-decoration: none }
.match-heading h3 a:hover { text-decoration: underline }
.match-heading > div { display: grid; gap: 0.3rem }
.timing { --gap: 0.4rem }
.timing .badge { white-space: normal }
.score { display: inline-grid; gap: 0.25rem; white-space: nowrap }
.match-heading .standing { flex: none; justify-items: end }
.match-heading .score { justify-items: end; font-size: 1.3rem }
.pips { display: flex; flex-wrap: wrap; gap: 3px; max-width: 7rem }
.pips i { width: 0.9rem; height: 0.4rem; border-radius: 1rem; background: #7686a055 }
.pips .filled { background: #1f9d55 }
.things > .comparison > .thing { flex: 1 1 13rem }
.verdict { flex: 1 1 11rem; display: grid; justify-items: start; gap: 0.2rem; overflow-wrap: anywhere }
.verdict q { font-size: 0.9em }
.things > .companion { box-shadow: inset 4px 0 var(--sign) }
.badge.not-mentioned { background: var(--sign); color: var(--navy) }
.row-action { min-width: 4.25rem }
.card.verified { border-color: #1f9d55; box-shadow: 0 0 0 1px #1f9d55 }
.accounts { display: grid; grid-template-columns: 1fr 1fr; gap: 0.75rem; margin: 0 }
.accounts > div { padding: 0.75rem; border-radius: var(--radius); background: var(--muted); overflow-wrap: anywhere }
.accounts dt { color: var(--muted-foreground); font-size: 0.8em; font-weight: 400 }
.accounts dd { margin: 0.25rem 0 0 }
.pick { flex: 1 1 15rem; display: flex; align-items: center; gap: 0.7rem; cursor: pointer }
.line-choice { flex: 1 0 100%; display: flex; flex-wrap: wrap; align-items: center; gap: 0.25rem 0.5rem }
/* With no width, it would be as wide as its longest option, and those have a traveler's words. */
.line-choice select { flex: 1 1 14rem; width: 0; min-width: 0; text-overflow: ellipsis }
.lines > li { flex-wrap: nowrap }
.lines .badge { flex: none }

/* The clerks' list of claims */
.queue-bar { display: flex; flex-wrap: wrap; align-items: center; justify-content: space-between; gap: 0.75rem }
.two-lines small { display: block; color: var(--muted-foreground); font-weight: 400 }

/* Disposing of things */
.dispose-bar { display: flex; flex-wrap: wrap; justify-content: end; gap: 0.5rem; padding-block: 0.75rem }
/* It stays above a phone's nav, which is what's left of the bars without the header. */
.dispose-bar.floating { position: sticky; bottom: calc(var(--look-bars) - 3.25rem); background: var(--background) }
.due-trays tr:has(:checked) { --row-background: #2563c922 }
.ticking { display: flex; align-items: center; gap: 0.25rem; font-weight: 600 }
.ticking label { margin: -0.6rem 0 -0.6rem -0.6rem; padding: 0.6rem; cursor: pointer }
.gone .thing { flex: 1 1 12rem }
.gone .disposal { flex: 0 1 15rem }
.lots { --tile: 1.6rem; display: grid; gap: 0.4rem; max-height: 30dvh; overflow-y: auto }
.lots h3 { margin: 0; font-size: 1rem }

/* Messages */
.message { padding: 0.6rem 0.75rem; border-radius: var(--radius); background: var(--muted); margin-inline-start: 1.5rem }
.message.from-desk { margin-inline: 0 1.5rem; background: #2563c922 }
.message p { margin: 0; white-space: pre-line; overflow-wrap: anywhere }
.reply { gap: 0.5rem }
.reply textarea { width: 100% }
.reply > button { justify-self: end; align-self: end }
