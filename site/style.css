@import "stet/look";

/* The build works out the page's colors from this one. `stet doc PAGE-PARTS.look` has the other settings, and the classes. */
@palette { color: #1f4e79; gray: cool }

.sign-in { width: 100%; max-width: 24rem; margin-inline: auto }
.signed-out { visibility: hidden }
.sign-in-again { width: 26rem; border: 0; background: none; box-shadow: none }
.sign-in-again[open] { display: grid; gap: 1rem }
.sign-in-again > .row { order: -1 }
.sign-in-again::backdrop { background: var(--background) }

p.alert { max-width: none }
.own-account { color: inherit; text-decoration: none; --gap: .5rem }
.form-dialog { width: 32rem }
.form-dialog > h2 { margin-block: 0 1rem }
.uninvited { max-height: 50dvh; overflow: auto; overflow-wrap: anywhere }
.field-pairs { display: grid; grid-template-columns: repeat(2, minmax(0, 1fr)); gap: 1rem; align-items: start }
.stepper { --gap: .25rem; flex-wrap: nowrap }
.cell-buttons { --gap: .25rem; flex-wrap: nowrap }

/* Each district has one of these colors. Its name is always beside it. */
.color-0 { --tone: #2f7ed8 }
.color-1 { --tone: #1f9e74 }
.color-2 { --tone: #d9622b }
.color-3 { --tone: #8e5bd6 }
.color-4 { --tone: #d6457f }
.color-5 { --tone: #14a0b5 }
.color-6 { --tone: #8a9a1e }
.color-7 { --tone: #a2703f }
.road { --tone: #596576 }
.unreserved { --tone: #f3d48a }
:is(.square, .district).lost { --tone: repeating-linear-gradient(135deg, var(--muted-foreground) 0 2px, transparent 2px 4px) }
.district { font-weight: 550 }
.district::before { content: ""; display: inline-block; width: .65em; height: .65em; margin-inline-end: .5em; border-radius: 3px; background: var(--tone) }

.meter { --fill: var(--primary); display: flex; height: .65rem; min-width: 7rem; border-radius: 1rem; overflow: hidden; background: var(--border); print-color-adjust: exact }
.meter.over { --fill: var(--destructive) }
.meter .fixed { background: var(--fill) }
.meter .reserved { background: repeating-linear-gradient(135deg, var(--fill) 0 3px, color-mix(in srgb, var(--fill) 40%, var(--background)) 3px 6px) }
.meter-cell { width: 24% }

/* Days in weeks */
.weeks { display: grid; grid-template-columns: repeat(7, minmax(0, 1fr)); gap: 1px; border: 1px solid var(--border); border-radius: var(--radius); overflow: hidden; background: var(--border); print-color-adjust: exact }
.weekday { padding: .4rem .5rem; background: var(--card); color: var(--muted-foreground); font-size: .78rem; font-weight: 550 }
.day { position: relative; display: flex; flex-direction: column; gap: .25rem; min-height: 4.4rem; padding: .3rem; background: var(--card) }
.day.weekend { background: color-mix(in srgb, var(--muted) 55%, var(--card)) }
.day.outside { background: var(--muted) }
.day-number { align-self: start; padding-inline: .3rem; border-radius: 1rem; color: var(--muted-foreground); font-size: .8rem; font-variant-numeric: tabular-nums; white-space: nowrap }
.day[aria-current] .day-number { background: var(--primary); color: var(--primary-foreground); font-weight: 600 }

.day-chip { display: flex; flex: 1; align-items: center; justify-content: center; gap: .3rem; min-height: 1.9rem; padding-inline: .3rem; border-radius: 5px; font-size: .8rem; font-weight: 550 }
.day-chip > span { overflow: hidden; text-overflow: ellipsis; white-space: nowrap }
.day-chip svg { flex: none }
.day-chip.work { background: color-mix(in srgb, var(--tone) 22%, var(--card)); box-shadow: inset 0 -3px var(--tone) }
.day-chip.lost { flex-direction: column; gap: 0; line-height: 1.15; background: repeating-linear-gradient(135deg, color-mix(in srgb, var(--tone) 18%, var(--card)) 0 4px, var(--card) 4px 8px) }
.day-chip.lost > span { max-width: 100% }
.day-chip.lost > span + span { font-weight: 400 }
.day-chip.free { border: 1px dashed var(--input); color: var(--muted-foreground); font-weight: 400 }
.day-chip.spare { color: var(--muted-foreground); font-weight: 400 }

/* A travel day is a stretch of road. */
.day-chip.travel { color: #fff; background: repeating-linear-gradient(90deg, #f5b82e 0 8px, transparent 8px 15px) 0 calc(100% - 3px) / 100% 2px no-repeat, #475262 }

.month .day { min-height: 6.1rem }
.outing-day { position: absolute; inset: 0; display: flex; padding: 3.45rem .3rem .3rem; color: inherit; text-decoration: none }
.outing-day .day-chip { min-width: 0 }
.outing-day:hover { background: color-mix(in srgb, var(--primary) 7%, transparent) }
.outing-day:focus-visible { outline-offset: -2px }
.band { position: absolute; z-index: 1; inset-block-start: 1.8rem; inset-inline-start: 3px; display: flex; align-items: center; gap: .3rem; width: calc(var(--days) * (100% + 1px) - 7px); height: 1.4rem; padding-inline: .45rem; border-radius: 5px; background: var(--primary); color: var(--primary-foreground); font-size: .78rem; font-weight: 600 }
.band > span { overflow: hidden; text-overflow: ellipsis; white-space: nowrap }
.band svg { flex: none }
.band.closed { background: color-mix(in srgb, var(--primary) 18%, var(--card)); color: var(--foreground) }

@media (width < 40rem) {
  .day { padding: .15rem }
  .outing-day { padding-inline: .15rem }
  .day-chip { padding-inline: .1rem; font-size: .68rem }
  .day-chip.travel > span { display: none }
  .day-number { padding-inline: .15rem; font-size: .72rem }
}

/* The year at a glance */
.year-chart { display: grid; grid-template-columns: 2.4rem repeat(31, minmax(0, 1fr)); gap: clamp(1px, .25vw, 3px); print-color-adjust: exact }
.month-name { grid-column: 1; color: var(--muted-foreground); font-size: .78rem; line-height: 1.05rem; text-decoration: none }
.month-name:hover { text-decoration: underline }
.square { border-radius: 3px; background: var(--tone, color-mix(in srgb, var(--border) 45%, transparent)) }
.square.weekend { background: var(--border) }
.square.today { outline: 2px solid var(--foreground); outline-offset: 1px }
.legend { --gap: .25rem 1rem; font-size: .82rem }

/* Beside the calendar */
.with-aside > aside { display: grid; gap: 1.5rem }
.figure { font-size: 1.9rem; line-height: 1 }
.wanted { display: flex; align-items: center; justify-content: space-between; gap: 1rem }
.wanted input { width: 4.5rem }
.outing-card { display: grid; gap: .2rem; padding: .75rem 1rem; color: inherit; text-decoration: none }
.outing-card:hover { border-color: var(--primary) }
.outing-card :is(h3, p) { margin: 0; overflow-wrap: anywhere }

/* An outing's screen */
.with-aside { display: grid; grid-template-columns: minmax(0, 1fr); gap: 2rem; align-items: start }
.desk { max-width: none }
.with-aside .stack { --gap: .75rem }
.small-print { font-size: .82rem }
.outing-note { max-width: 48rem; white-space: pre-line; overflow-wrap: anywhere }
.work-note { display: block; color: var(--muted-foreground); overflow-wrap: anywhere }
h1 > .badge { font-family: var(--font-sans); letter-spacing: 0 }

/* Only a held day has the district's color and its bar. One that a save would change has a heavy dashed edge. */
.day-chip.choice { min-height: 2.6rem; line-height: 1.15; cursor: pointer }
.day-chip.choice:hover { border-color: var(--tone) }
.day-chip.choice:is(.held, .to_give_up) { border: 1px solid transparent; background: color-mix(in srgb, var(--tone) 22%, var(--card)); box-shadow: inset 0 -3px var(--tone) }
.day-chip.choice:is(.to_reserve, .to_give_up) { border: 0; outline: 2px dashed var(--foreground); outline-offset: -1px }
.day-chip.choice input { flex: none; margin: 0 }
.day-chip.choice > span { max-width: 100% }
.day-chip.choice > span > * { display: block; overflow: hidden; text-overflow: ellipsis }
.day-chip.choice em { font-weight: 400; white-space: normal }
.unsaved { display: grid; gap: .25rem }
.unsaved p { margin: 0; overflow-wrap: anywhere }
.unsaved .row { margin-block-start: .35rem }

@media (width < 76rem) {
  .day-chip.choice { flex-direction: column; gap: .15rem; min-height: 3.9rem; padding-inline: 0; text-align: center }
  .day-chip.choice em { font-size: .88em }
}

.charge-lines { display: grid; gap: .35rem; margin: 0 }
.charge-lines > div { display: flex; justify-content: space-between; gap: 1rem }
.charge-lines :is(dt, dd) { margin: 0; color: inherit; font: inherit }
.charge-lines .total { padding-block-start: .35rem; border-block-start: 1px solid var(--border); font-weight: 650 }
.saving { font-weight: 600 }

.travel-bar { display: flex; gap: 3px; print-color-adjust: exact }
.travel-bar > span { flex: 1; height: 1.1rem; border-radius: 3px; background: var(--tone) }

.lost-days p { margin: 0 }
.lost-days :is(p, small) { overflow-wrap: anywhere }

.history { display: grid; gap: .75rem; margin: 0; padding: 0; padding-inline-start: .9rem; border-inline-start: 2px solid var(--border); list-style: none }
.history p { margin: 0; overflow-wrap: anywhere }

@media (width >= 60rem) {
  .with-aside:has(> .desk, > aside) { grid-template: auto auto 1fr / minmax(0, 1fr) 20rem }
  .with-aside > :is(.desk, aside) { grid-area: 1 / 2 / 4 }
}
