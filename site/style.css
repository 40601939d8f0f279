@import "stet/look";

/* The colors are a danfo's: yellow, with black stripes. */
@palette { color: #f5b800; gray: warm }

:root {
  --radius: 0.5rem;
  --danfo: #f5b800;
  --ink: #1c1917;
  --good: light-dark(#15803d, #4ade80);
  --bad: light-dark(#c62828, #f87171);
  --busy: light-dark(#2563eb, #60a5fa);
}

/* The frame */
.shell > header { border-top: 4px solid var(--danfo) }
.shell > main { display: grid; grid-template-columns: minmax(0, 1fr); align-content: start; gap: 1.5rem }
.shell > main > :not(dialog), article.card, article.card > :not(dialog) { margin-block: 0 }
.list small { white-space: normal }
.brand > svg { box-sizing: content-box; padding: 0.3rem; border-radius: var(--radius); background: var(--danfo); color: var(--ink) }
.nav-count { min-width: 1.2rem; padding-inline: 0.3rem; border-radius: 1rem; background: var(--danfo); color: var(--ink); font-size: 0.75rem; font-weight: 700; line-height: 1.2rem; text-align: center }
.account-button { padding-inline: 0.4rem }

/* Signing in */
.doorway { display: grid; grid-template-columns: 1fr 1fr; min-height: 100dvh }
.doorway > aside {
  display: grid;
  align-content: center;
  gap: 1.25rem;
  padding: 3rem 12% 8rem;
  font-size: 1.15rem;
  color: var(--ink);
  background:
    linear-gradient(var(--ink) 1rem, transparent 0 1.75rem, var(--ink) 0) 0 calc(100% - 3rem) / 100% 2.75rem no-repeat,
    var(--danfo);
}
.doorway > aside > svg { width: 4rem; height: 4rem }
.doorway > aside > p { margin: 0 }
.doorway-name { font-size: clamp(1.75rem, 4vw, 3.25rem); font-weight: 800; line-height: 1.05; letter-spacing: -0.03em }
.doorway > main { place-self: center; width: 100%; max-width: 27rem; padding: 1.5rem }
.signed-out { visibility: hidden }
.sign-in-again { width: 26rem; border: 0; background: none; box-shadow: none }
.sign-in-again[open] { display: grid; gap: 1rem }
.sign-in-again > .row { order: -1 }
.sign-in-again::backdrop { background: var(--background) }
fieldset[name=code] { display: contents }

/* Pieces that every screen uses */
.with-aside { display: grid; grid-template-columns: minmax(0, 1fr) 22rem; align-items: start; gap: 2.5rem }
.title-link { color: inherit; text-decoration: none }
.title-link:hover { text-decoration: underline }
h1 > .badge { margin-inline-start: 0.4rem; vertical-align: middle; letter-spacing: 0 }
.badge.busy { color: var(--busy); background: color-mix(in oklab, var(--busy) 12%, transparent) }
.reason { display: inline-flex; align-items: center; gap: 0.4rem; font-weight: 600 }
.reason > svg { flex: none; color: var(--muted-foreground) }
.agreed { display: flex; gap: 0.4rem; margin: 0; font-weight: 600 }
.agreed small { display: block; font-weight: 400 }
.agreed > svg { flex: none; height: 1lh; color: var(--muted-foreground) }
.quote { margin: 0; padding: 0.1rem 0 0.1rem 0.75rem; border-inline-start: 3px solid var(--border) }
.quote.failed { border-color: var(--bad) }
.quote.fixed { border-color: var(--good) }
.quote.decided { border-color: var(--danfo) }
.quote > figcaption { margin: 0; font-size: 0.8rem; text-align: start; color: var(--muted-foreground) }
.quote > blockquote { margin: 0; padding: 0; border: 0; color: inherit; font-style: normal; white-space: pre-line; overflow-wrap: anywhere }
.colleague-email { white-space: normal; overflow-wrap: anywhere }
.colleague-load { margin-inline-start: auto; padding-inline-start: 1.5rem }
.owner-menu { max-width: 12rem }
.owner-menu > span { overflow: hidden; text-overflow: ellipsis }
.owner-menu.unowned { border-color: var(--bad); color: var(--bad) }

/* Forms */
dialog.form-dialog { width: 32rem; margin: auto }
.field-pair { display: grid; grid-template-columns: 3fr 2fr; gap: 1rem }

/* The board needs the width, so the bar and every other wide screen line up with it. */
@media (min-width: 64rem) {
  .shell > header { padding-inline: max(2.5rem, 50% - 43.5rem) }
  .shell > main:not(.narrow) { max-width: 92rem }
}

@media (max-width: 63.99rem) {
  .with-aside { grid-template-columns: minmax(0, 1fr); gap: 1.5rem }
  .with-aside > .details { order: -1 }
}

/* On a tablet the bar has room for the links, but not for the app's name too. */
@media (min-width: 48rem) and (max-width: 63.99rem) {
  .brand > span { display: none }
}

@media (max-width: 48rem) {
  .doorway { grid-template: auto 1fr / 1fr }
  .doorway > aside { gap: 0.5rem; padding: 1.5rem 1.5rem 4.5rem; font-size: 1rem; background-position: 0 calc(100% - 0.6rem) }
  .doorway > aside > svg { width: 2.5rem; height: 2.5rem }
  .doorway > main { align-self: start }
  nav > a { position: relative }
  .nav-count { position: absolute; inset: 0.1rem auto auto calc(50% + 0.6rem) }
  .field-pair { grid-template-columns: 1fr }
}
