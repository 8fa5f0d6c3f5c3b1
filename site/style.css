@import "stet/look";

/* The build works out the page's colors from this one. `stet doc PAGE-PARTS.look` has the other settings, and the classes. */
@palette { color: #1f4e79; gray: cool }

.sign-in { width: 100%; max-width: 24rem; margin-inline: auto }
.signed-out { visibility: hidden }
.sign-in-again { width: 26rem; border: 0; background: none; box-shadow: none }
.sign-in-again[open] { display: grid; gap: 1rem }
.sign-in-again > .row { order: -1 }
.sign-in-again::backdrop { background: var(--background) }
fieldset[name=code] { display: contents }

.entrance { padding-block-start: 12vh }
.wordmark { display: flex; justify-content: center; align-items: center; gap: .6rem; font-size: 1.35rem; font-weight: 650; color: var(--primary-text) }
.own-account { color: inherit; text-decoration: none; --gap: .5rem }
.form-dialog { width: 32rem }
.form-dialog > h2 { margin-block: 0 1rem }
.stepper { --gap: .25rem; flex-wrap: nowrap }
.cell-buttons { --gap: .25rem; flex-wrap: nowrap }

/* Each district has one of these colors. Its name is always beside it. */
.color-0 { --tone: #2f7ed8 }
.color-1 { --tone: #1f9e74 }
.color-2 { --tone: #d9622b }
.color-3 { --tone: #8e5bd6 }
.color-4 { --tone: #d6457f }
.color-5 { --tone: #14a0b5 }
.color-6 { --tone: #8a9a1e }
.color-7 { --tone: #a2703f }
.district { font-weight: 550 }
.district::before { content: ""; display: inline-block; width: .65em; height: .65em; margin-inline-end: .5em; border-radius: 3px; background: var(--tone) }

.meter { --fill: var(--primary); display: flex; height: .65rem; min-width: 7rem; border-radius: 1rem; overflow: hidden; background: var(--border); print-color-adjust: exact }
.meter.over { --fill: var(--destructive) }
.meter .fixed { background: var(--fill) }
.meter .reserved { background: repeating-linear-gradient(135deg, var(--fill) 0 3px, color-mix(in srgb, var(--fill) 40%, var(--background)) 3px 6px) }
.meter-cell { width: 24% }
