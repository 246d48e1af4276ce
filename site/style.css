@import "stet/look";

/* The build works out the page's colors from this one. `stet doc PAGE-PARTS.look` has the other settings, and the classes. */
@palette { color: #2456c9; gray: cool }

/* Signing in */
.doorway { padding-top: 10vh }
main .brand { display: flex; align-items: center; gap: .5rem; font-size: 1.25rem; font-weight: 650; color: var(--primary-text); text-decoration: none }
.welcome { display: grid; grid-template-columns: repeat(auto-fit, minmax(min(22rem, 100%), 1fr)); place-content: center; align-items: center; gap: 2rem 3rem; max-width: 60rem; min-height: 90dvh; margin-inline: auto; padding: 2rem 1rem }
.welcome h1 { font-size: clamp(2rem, 5vw, 3rem); line-height: 1.1 }
.welcome ul { display: grid; gap: .875rem; margin: 1rem 0 0; padding: 0; font-size: 1rem; list-style: none }
.welcome li { display: flex; gap: .75rem; color: var(--muted-foreground) }
.welcome li svg { flex: none; margin-top: .2em; color: var(--primary-text) }
.sign-in { width: 100%; max-width: 24rem; margin-inline: auto }
.signed-out { visibility: hidden }
.sign-in-again { width: 26rem; border: 0; background: none; box-shadow: none }
.sign-in-again[open] { display: grid; gap: 1rem }
.sign-in-again > .row { order: -1 }
.sign-in-again::backdrop { background: var(--background) }
fieldset[name=code] { display: contents }

/* Shared parts */
.short-form { max-width: 28rem }
.tiles { display: grid; grid-template-columns: repeat(auto-fill, minmax(min(19rem, 100%), 1fr)); gap: 1rem }
.tile { display: flex; flex-direction: column; gap: .5rem; color: inherit; text-decoration: none; overflow-wrap: anywhere }
.tile > * { margin-block: 0 }
.tile > div { padding-top: .5rem }
.tile > p { flex: 1 }
a.tile:hover { border-color: var(--ring) }
.back { display: inline-flex; align-items: center; gap: .25rem; color: var(--muted-foreground); text-decoration: none }
.two-lines { display: grid; gap: .125rem; padding-block: .375rem; overflow-wrap: anywhere }
.two-lines > :first-child { font-weight: 550 }
.two-lines small { color: var(--muted-foreground) }
.panel-intro { justify-content: space-between }
.stats .wordy { grid-column: span 2 }
@media (max-width: 40rem) {
  .stats { grid-template-columns: auto auto auto }
  .stats .wordy { grid-column: 1 / -1 }
}
.stats .wordy dd { font-size: 1.125rem; line-height: 1.5; white-space: normal }
hgroup { overflow-wrap: anywhere }

/* Neither answer is good or bad news, so they aren't green and red. */
.answer-yes { background-color: var(--selected); color: var(--primary-text) }
.answer-no { background-color: var(--warning-soft); color: var(--warning) }
.answer-either { background-color: transparent; color: var(--muted-foreground) }

/* The grid of results */
.results { max-height: 75vh }
.results th, .results th * { white-space: normal }
.results td { padding-block: .5rem }
.outcome { min-width: 5.25rem; border-color: transparent; box-shadow: none; font-weight: 550 }

/* A case */
.case { display: grid; gap: 2rem 3rem; grid-template-columns: minmax(0, 1fr); overflow-wrap: anywhere }
.case-past { --gap: 2rem }
.case-past > * { --gap: .75rem }
@media (min-width: 56rem) {
  .case { grid-template: auto 1fr / minmax(0, 1fr) 21rem; align-items: start }
  .case > .suspects { grid-area: 1 / 2 / span 2 }
}
.spotlight { display: grid; gap: 1rem; max-width: none; padding: clamp(1rem, 3vw, 1.75rem); border-top: 4px solid var(--primary) }
.spotlight > * { margin-block: 0 }
.spotlight h2 { font-size: 1.5rem; line-height: 1.25; outline: none }
.eyebrow { color: var(--primary-text); font-weight: 600 }
.suggested { max-width: 100%; height: auto; white-space: normal }
.solved { border-top-color: var(--success-mark) }
.solved .eyebrow { color: var(--success) }
.written { white-space: pre-line; font-size: 1rem }
:is(.tried, .near-misses, .picking) li > div > * { white-space: normal }
.tried .tried-fix small { white-space: pre-line }
.choices { display: flex; flex-wrap: wrap; gap: .625rem }
.choices input { margin: 0 }
.choices label { display: flex; flex: 1 1 9rem; align-items: center; gap: .625rem; width: auto; padding: .875rem 1rem; border: 1px solid var(--input); border-radius: var(--radius); font-size: 1rem; font-weight: 550; cursor: pointer }
.choices label:hover { background: var(--muted) }
.choices label:has(:checked) { border-color: var(--primary); background: var(--selected) }
.picking select { width: 100%; min-width: 0; max-width: none }

/* Suspects */
.suspects :is(ol, ul) { display: grid; gap: .875rem; margin: 0; padding: 0; list-style: none }
.suspects .ruled-out { gap: .375rem; padding-top: 1rem; border-top: 1px solid var(--border); color: var(--muted-foreground) }
.suspect { display: grid; grid-template-columns: 1fr auto; gap: .375rem 1rem }
.suspect strong { font-weight: 550 }
.bar { grid-column: 1 / -1; height: .375rem; border-radius: 1rem; background: var(--accent) }
.bar > div { height: 100%; border-radius: inherit; background: var(--chart-1) }
@media (prefers-reduced-motion: no-preference) { .bar > div { transition: width .4s } }

/* Messages */
.message { display: grid; grid-template-columns: auto 1fr; gap: .75rem; padding-block: .25rem }
.message p { white-space: pre-line }
.composer { display: grid; grid-template-columns: 1fr auto; align-items: end; gap: .5rem; max-width: none }
.composer textarea { display: block; width: 100%; max-width: none }
