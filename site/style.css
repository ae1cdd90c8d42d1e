@import "stet/look";

@palette { color: #24457a; gray: warm }

:root { --font-heading: "Iowan Old Style", Charter, Georgia, serif }

/* The frame */
.brand { font-family: var(--font-heading); line-height: 1.15; white-space: normal }
main > hgroup { margin-block-end: 1.75rem }
.signed-in { flex-wrap: nowrap; justify-content: space-between }
.signed-in a { display: flex; align-items: center; gap: .5rem; min-width: 0; color: inherit; text-decoration: none }
.signed-in .wide-only { overflow: hidden; text-overflow: ellipsis; white-space: nowrap }
.signed-in button { flex: none }

/* Signing in */
.entrance { max-width: 28rem; padding-block-start: 10vh }
.entrance > hgroup { text-align: center }
.entrance .brand { display: inline-flex; align-items: center; gap: .5rem; font-size: 1.5rem; font-weight: 600; text-decoration: none }
.sign-in { width: 100%; max-width: 24rem; margin-inline: auto }
.signed-out { visibility: hidden }
.sign-in-again { width: 26rem; border: 0; background: none; box-shadow: none }
.sign-in-again[open] { display: grid; gap: 1rem }
.sign-in-again > .row { order: -1 }
.sign-in-again::backdrop { background: var(--background) }
fieldset[name=code] { display: contents }

/* Forms */
form > p { margin-block: 0 }
main > form.card { max-width: 32rem }
.form-dialog { width: 32rem; text-align: start; white-space: normal }
.form-dialog > h2 { margin-block-end: 1rem }

/* Teams */
.teams > li { flex-wrap: wrap }
.teams .team-name { flex: 0 0 16rem; row-gap: .125rem }
.teams h3 { margin: 0 }
.teams .members { flex: 1 1 14rem }
.teams .chip .badge:not(.danger) { background: var(--background) }

/* Tables */
td .row { flex-wrap: wrap; row-gap: .125rem }
.two-lines { display: grid; gap: .125rem; min-width: 0; overflow-wrap: anywhere }
.two-lines small { color: var(--muted-foreground); font-weight: 400; white-space: normal }
@media (min-width: 48rem) { td { padding-block: .5rem } }

/* Standings */
.is-current { --standing: var(--success-mark) }
.is-outdated { --standing: var(--destructive) }
.is-early { --standing: var(--primary-text) }
.is-unofficial { --standing: var(--warning-mark) }
.share-bar { display: flex; gap: 2px; height: .875rem; border-radius: 1rem; overflow: hidden; print-color-adjust: exact }
.share-bar > span { min-width: 3px; background: var(--standing) }
.progress { display: inline-grid; gap: .25rem; width: 8.5rem; font-size: .875em; text-align: start; white-space: nowrap }
.progress .share-bar { height: .375rem }

/* A fact */
.stats dd { overflow-wrap: anywhere }
.note { max-width: none; padding-inline-start: .75rem; border-inline-start: 3px solid var(--border); color: var(--muted-foreground); white-space: pre-line; overflow-wrap: anywhere }
.on-display .number { min-width: 4.5rem; text-align: end }
.timeline { margin-block-end: 0; padding: 0; list-style: none }
.timeline > li { position: relative; display: grid; gap: .125rem; margin: 0; margin-inline-start: .3rem; padding-block-end: 1rem; padding-inline-start: 1.1rem; border-inline-start: 2px solid var(--border); overflow-wrap: anywhere }
.timeline p { margin: 0 }
.timeline > li:last-child { padding-block-end: 0; border-color: transparent }
.timeline > li::before { content: ""; position: absolute; inset-block-start: .35rem; inset-inline-start: calc(-.3rem - 1px); width: .6rem; height: .6rem; border-radius: 50%; background: var(--input) }
.timeline > .is-in_force::before { background: var(--success-mark) }
.timeline > .is-upcoming::before { background: var(--primary-text) }
.timeline > .is-withdrawn b { text-decoration: line-through }

/* A page */
.site-link { color: var(--muted-foreground); font-weight: 400; overflow-wrap: anywhere }
.site-link svg { display: inline; width: .85em; height: .85em; margin-inline-start: .3em; vertical-align: -.05em }
.appearance { flex-wrap: wrap; align-items: center; gap: .5rem 1.5rem }
.appearance > .subject { flex: 1 1 17rem }
.appearance > .reading { flex: 1 1 14rem }
.appearance .spot { font-style: italic }
.name { justify-self: start; color: inherit; font-weight: 600; text-decoration: none }
.name:hover { text-decoration: underline }
.fact-picker [role=listbox] { max-height: 45vh; margin: 0; overflow: auto }
.fact-picker [role=option] { padding-block: .375rem }

/* Confirming */
.appearance > .controls { flex: 0 1 20rem; flex-wrap: nowrap; justify-content: end; min-width: 0; margin-inline-start: auto }
.controls > button:not(.icon) { flex: 0 1 auto; min-width: 0; height: auto; text-align: start; white-space: normal; overflow-wrap: anywhere }
.appearance > .moved-on { flex: 1 1 100%; display: flex; flex-wrap: wrap; align-items: center; justify-content: space-between; gap: .5rem }

/* Pages to change */
@media (max-width: 48rem) {
  .counts { display: grid; grid-template-columns: repeat(3, auto); column-gap: .75rem }
}
.task { display: grid; gap: .75rem; grid-template-columns: minmax(0, 1fr) }
.task > header { display: flex; flex-wrap: wrap; align-items: center; justify-content: space-between; gap: .5rem 1rem }
.task > * { margin-block: 0 }
.task h3 { font-size: 1.0625rem }
.task > .list { border-block-start: 1px solid var(--border) }
/* In a long list, a row is only laid out as it nears the window. Tab and Find still reach it. */
.long .appearance { content-visibility: auto; contain-intrinsic-block-size: auto 3rem; overflow-clip-margin: .5rem }
.task > .list > li:last-child { padding-block-end: 0 }
.switch-all { justify-self: end; max-width: 100%; height: auto; white-space: normal; overflow-wrap: anywhere }
.target { flex-wrap: nowrap }
.target > .muted { flex: none }
.target strong { padding: .1rem .5rem; border-radius: var(--radius); background: var(--selected); color: var(--primary-text); font: 600 1.25rem/1.4 var(--font-heading); overflow-wrap: anywhere }
.page-chips { display: flex; flex-wrap: wrap; gap: .375rem; margin: 0; padding: 0; list-style: none }
.page-chips > li { margin: 0 }
.page-chips a { display: block; padding: .2rem .65rem; border-radius: 1rem; background: var(--secondary); color: inherit; text-decoration: none }
.page-chips a:hover { background: var(--accent) }
.steps { max-width: 46rem }
.steps > li, .lagging li { align-items: center }

/* Importing */
.sheet-source { min-width: 0; margin-block-end: 1.5rem; padding: 0; border: 0 }
.sheet-source > ul { margin-block: 0 }
.sheet-source textarea { min-height: 6rem; max-height: 12rem; white-space: pre; overflow: auto }
.import-preview h2 { overflow-wrap: anywhere }
.import-preview .spot { font-style: italic }
