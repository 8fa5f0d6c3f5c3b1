@import "stet/look";

/* The build works out the page's colors from this one. `stet doc PAGE-PARTS.look` has the other settings, and the classes. */
@palette { color: #1f4e79; gray: cool }

.sign-in { width: 100%; max-width: 24rem; margin-inline: auto }
.signed-out { visibility: hidden }
.sign-in-again { width: 26rem; border: 0; background: none; box-shadow: none }
.sign-in-again[open] { display: grid; gap: 1rem }
.sign-in-again > .row { order: -1 }
.sign-in-again::backdrop { background: var(--background) }
fieldset[name=code] { display: contents }

.entrance { padding-block-start: 12vh }
.wordmark { display: flex; justify-content: center; align-items: center; gap: .6rem; font-size: 1.35rem; font-weight: 650; color: var(--primary-text) }
.own-account { color: inherit; text-decoration: none; --gap: .5rem }
.form-dialog { width: 32rem }
.form-dialog > h2 { margin-block: 0 1rem }
