@import "stet/look";

/* The yard at night: a deep blue sky, and sodium lamps. */
@palette { color: #3446a8 }

:root {
  --sky: #131a3a;
  --lamp: #f5b63f;
}

/* The frame */
.shell > header { background: var(--sky); color: var(--foreground) }
.brand svg, .welcome > .dark > svg { color: var(--lamp) }
.account { height: auto; padding: .25rem; text-align: start }
.account small { display: block; color: var(--muted-foreground); font-weight: 400 }
.columns { align-items: start }

/* Signing in */
.welcome { display: grid; grid-template-columns: repeat(auto-fit, minmax(min(24rem, 100%), 1fr)); align-items: center; min-height: 100dvh }
.welcome > .dark { align-self: stretch; justify-content: center; align-content: center; padding: clamp(1.5rem, 6vw, 6rem); background: var(--sky); color: var(--foreground) }
.welcome > .dark > svg { width: 3rem; height: 3rem }
.welcome h1 { font-size: clamp(1.75rem, 4vw, 3rem) }
.welcome > .dark > p { max-width: 30rem; font-size: 1.15rem; color: var(--muted-foreground) }
.welcome .sign-in { margin-block: 1.5rem; width: calc(100% - 2rem) }
.sign-in { width: 100%; max-width: 24rem; margin-inline: auto }
.signed-out { visibility: hidden }
.sign-in-again { width: 26rem; border: 0; background: none; box-shadow: none }
.sign-in-again[open] { display: grid; gap: 1rem }
.sign-in-again > .row { order: -1 }
.sign-in-again::backdrop { background: var(--background) }
fieldset[name=code] { display: contents }
