@import "stet/look";

/* The yard at night: a deep blue sky, and sodium lamps. */
@palette { color: #3446a8 }

:root {
  --sky: #131a3a;
  --lamp: #f5b63f;
  --witnessed: light-dark(#3446a8, #7d8ff0);
  --inferred: light-dark(#c47f06, #f5b63f);
}

/* The frame */
.shell > header, .shell > header nav { background: var(--sky); color: var(--foreground) }
.shell > header nav a { color: #c3c9e6 }
.shell > header nav a:is([aria-current], :hover) { background: #ffffff14; color: white }
.brand svg { background: none }
main section { border-top: 1px solid var(--border); padding-top: 1.25rem }
.brand svg, .shell > header [aria-current] svg, .welcome > .dark > svg { color: var(--lamp) }
.account { height: auto; padding: .25rem; text-align: start }
.account small { display: block; color: var(--muted-foreground); font-weight: 400 }
.columns { align-items: start }
.stats { grid-template-columns: repeat(auto-fit, minmax(9rem, 1fr)); column-gap: 1.5rem; margin-block: .25rem .75rem }

/* A toast can list any number of withdrawn invitations. */
.toasts [data-kind=warning] { align-items: start; max-height: 50dvh; overflow-y: auto }

/* Signing in */
.welcome { display: grid; grid-template-columns: repeat(auto-fit, minmax(min(24rem, 100%), 1fr)); align-items: center; min-height: 100dvh }
.welcome > .dark { align-self: stretch; justify-content: center; align-content: center; padding: clamp(1.5rem, 6vw, 6rem); background: var(--sky); color: var(--foreground) }
.welcome > .dark > svg { width: 3rem; height: 3rem }
.welcome h1 { font-size: clamp(1.75rem, 4vw, 3rem) }
.welcome > .dark > p { max-width: 30rem; font-size: 1.15rem; color: var(--muted-foreground) }
.welcome .sign-in { margin-block: 1.5rem; width: calc(100% - 2rem) }
.sign-in { width: 100%; max-width: 24rem; margin-inline: auto }
.signed-out { visibility: hidden }
.sign-in-again { width: 26rem; border: 0; background: none; box-shadow: none }
.sign-in-again[open] { display: grid; gap: 1rem }
.sign-in-again > .row { order: -1 }
.sign-in-again::backdrop { background: var(--background) }
fieldset[name=code] { display: contents }

/* Trailer numbers. A monospace face keeps 0 and O, and 1 and I, apart. */
.plate, .numbers { font-family: ui-monospace, "DejaVu Sans Mono", Menlo, Consolas, monospace; letter-spacing: .03em }
.plate { font-weight: 600 }
.plates { display: flex; flex-wrap: wrap; gap: .375rem; margin: 0; padding: 0; list-style: none }
.plates .plate { margin: 0; padding: .15rem .5rem; border: 1px solid var(--border); border-radius: .3rem; background: var(--muted) }

/* A guard's screens */
.latest-night { border: 0; background: var(--sky); color: var(--foreground) }
.latest-night h2 { font-size: 1.4rem }
.latest-night .button { max-width: 24rem; min-height: 3rem; border-color: transparent; background: var(--lamp); color: var(--sky); font-size: 1.05rem }
.rounds li { position: relative; display: flex; align-items: center; justify-content: space-between; min-height: 3rem }
.rounds a::after { content: ""; position: absolute; inset: 0 }
.numbers { min-height: 12rem; max-height: 45dvh; font-size: 1.2rem; text-transform: uppercase }
.preview { --gap: .5rem }
form .preview .plates { max-height: 9rem; overflow-y: auto }

/* Reviewing lists */
.tiles { display: grid; grid-template-columns: repeat(auto-fill, minmax(min(21rem, 100%), 1fr)); gap: 1rem; padding: 0; list-style: none }
.tiles > li { margin: 0 }
.address { color: var(--muted-foreground); font-weight: 400; overflow-wrap: anywhere }
.arrived .plate { border-color: light-dark(#86c9a0, #2c6b45); background: light-dark(#e6f6ec, #13291c) }
.gone .plate { border-style: dashed; border-color: var(--muted-foreground); background: none; color: var(--muted-foreground) }
dialog:has(.moved) { width: min(55rem, 100% - 2rem); max-width: none }
.moved { max-height: 35dvh }

/* Suspected typos */
.questions { grid-template-columns: repeat(auto-fill, minmax(min(27rem, 100%), 1fr)) }
.questions > li { display: flex; flex-direction: column }
.background { margin: .125rem 0 }
.verdicts { margin-top: auto }
.three-walks { display: grid; grid-template-columns: repeat(3, 1fr); gap: .375rem; padding: 0; list-style: none; text-align: center }
.three-walks li { display: grid; gap: .125rem; margin: 0; padding: .625rem .25rem; border: 1px solid transparent; border-radius: var(--radius); background: var(--muted) }
.three-walks .odd-one { border: 1px dashed var(--destructive); background: none }
.three-walks .plate { font-size: 1.1rem; overflow-wrap: anywhere }
.three-walks mark { padding: 0 1px; background: var(--lamp); color: var(--sky) }

/* One night. The kinds differ in pattern as well as in color, so they survive a gray printer. */
.mark { display: inline-block; flex: none; width: .9rem; height: .9rem; border-radius: 3px; vertical-align: -.1rem; print-color-adjust: exact }
dt > .mark { margin-inline-end: .4rem }
.mark.witnessed { background: var(--witnessed) }
.mark.corrected { background: radial-gradient(circle, white 18%, var(--witnessed) 22%) }
.mark.inferred { background: repeating-linear-gradient(135deg, var(--inferred) 0 2px, color-mix(in srgb, var(--lamp) 25%, transparent) 2px 5px); box-shadow: inset 0 0 0 1px var(--inferred) }
.mark.pending { border: 1px dashed var(--muted-foreground) }
.mark.unbilled { background: var(--muted) }
.mark.questioned { outline: 2px solid var(--destructive); outline-offset: -1px }

/* A trailer's stays */
.stay { padding-bottom: 1.25rem }
.days { display: flex; flex-wrap: wrap; gap: .5rem 3px }
.days > div { display: grid; justify-items: center; color: var(--muted-foreground) }
.days .mark { width: 1.75rem; height: 1.75rem }
.stay li > strong { flex: 0 0 8.5rem }
.stay li > p { flex: 1 1 16rem }
dialog .plates { max-height: 9rem; overflow-y: auto }
.plate small { font-weight: 400 }

/* The chart of the yard */
.legend { display: flex; flex-wrap: wrap; gap: .25rem 1.25rem; padding: 0; list-style: none; color: var(--muted-foreground); font-size: .8rem }
.legend li { display: flex; align-items: center; gap: .375rem; margin: 0 }
.legend b { padding-inline: .2rem }
.strip { display: grid; grid-auto-flow: column; grid-auto-columns: minmax(0, 1fr); gap: 2px; width: 100% }
.strip .mark { width: auto; height: 1.25rem }
.calendar { font-size: .7rem; line-height: 1.3; text-align: center }
.calendar :is(small, b) { display: block; font-size: inherit; font-weight: 500 }
.calendar small { color: var(--muted-foreground) }
.unwalked { border-radius: 3px; background: color-mix(in srgb, var(--lamp) 35%, transparent); color: var(--foreground) }
.ruler { display: none }
.chart .strip-cell { width: 100%; min-width: 24rem }
@media (48rem <= width < 75rem) {
  .chart .tally-cell, .chart th.strip-cell ~ th { display: none }
}
@media (width < 48rem) {
  .chart td.strip-cell { display: block; min-width: 100%; padding-inline: 0 }
  .chart td.strip-cell::before, .chart td.strip-cell > :not(.strip, :has(.strip)) { display: none }
  .ruler { display: block; position: sticky; top: 3.25rem; z-index: 1; padding-block: .25rem; background: var(--background) }
  .strip { gap: 1px }
  .calendar { font-size: .55rem }
}

/* Billing */
.amounts { grid-template-columns: repeat(auto-fit, minmax(max(9rem, 30%), 1fr)) }
.amounts dt + dd { font-size: clamp(1.2rem, 2.3vw, 1.875rem) }

/* What's waiting for the manager */
.reminders:not(:has(a)) { display: none }
.reminders a { display: flex; align-items: center; gap: .5rem; padding: .45rem .8rem; border-radius: 2rem; background: color-mix(in srgb, var(--lamp) 25%, transparent); color: var(--foreground); font-weight: 500; text-decoration: none }
.reminders a:hover { background: color-mix(in srgb, var(--lamp) 45%, transparent) }
.count { margin-inline-start: auto; padding-inline: .4rem; border-radius: 1rem; background: var(--lamp); color: var(--sky); font-size: .75rem; font-weight: 700 }
@media (width < 48rem) {
  .shell > header nav a { position: relative; min-width: 0; padding-inline: 0 }
  .count { position: absolute; inset: .2rem .2rem auto auto }
}

@media print {
  main > header button, .reminders { display: none }
}
