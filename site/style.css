@import "stet/look";

/* Aegean blue. A full stay is drawn in it, and short stops in the yellow of an apron's markings. */
@palette { color: #1560a8 }

:root {
  --sea: #0c3f73;
  --marking: #f6bb2e;
  --on-marking: #2b2100;
  --full-stay: #1b68b5;
}

.form-card { max-width: 28rem }
.field-pairs { display: grid; grid-template-columns: 1fr 1fr; gap: 1rem; align-items: start }
.field-pairs .both { grid-column: 1 / -1 }
.capitals { text-transform: uppercase }
.request { display: grid; grid-template-columns: 21rem minmax(0, 1fr); gap: 1rem 2rem; align-items: start; max-width: none }
.request > .form-error { grid-column: 1 / -1; order: -1 }
.request .result { --gap: 2rem }
.request .result > * { --gap: 1rem; min-width: 0 }
.with-sidebar { display: grid; grid-template-columns: minmax(0, 1fr) 21rem; gap: 2rem; align-items: start }

/* Stet's look cuts a list's rows off at one line, and these have nowhere else to be read. */
.list > li > div, .list > li > div * { white-space: normal; overflow-wrap: anywhere }

.people li { flex-wrap: wrap; gap: .5rem .75rem }
.people li > div { flex: 1 1 14rem }
.people li > form { flex: none; flex-wrap: nowrap }
.people select { width: 11rem }

/* This stands where there's nothing else to show yet. */
.placeholder { display: grid; justify-items: center; gap: 1rem; padding: 4rem 1.5rem; text-align: center }
.placeholder > svg { width: 2.5rem; height: 2.5rem; color: var(--primary-text) }
.placeholder h1 { max-width: 32rem; font-size: 1.35rem }
.answer .placeholder { border: 1px dashed var(--border); border-radius: var(--radius) }
.registration { font-weight: 650; white-space: nowrap }
.lines { display: grid; white-space: normal; overflow-wrap: anywhere }
.openings { --gap: .5rem }
.with-icon { display: inline-flex; align-items: center; gap: .4rem; vertical-align: bottom }
.day-picker { --gap: .25rem; flex-wrap: nowrap }
.day-picker input { width: auto }
.edit-hint { margin-inline-start: .75rem; color: var(--primary-text) }
.stand-cards { --column-width: 20rem; align-items: start }
.closure-times { --column-width: 13rem; --gap: 1rem }
.closing { width: 60rem }
.closing h2 { outline: none }
.closing p { margin: 0 }
hgroup p, td.wrap { overflow-wrap: anywhere }
.note { white-space: pre-wrap; overflow-wrap: anywhere }
.struck { opacity: .6; filter: grayscale(1) }

.kind { min-width: 5.6rem; justify-content: center; background: var(--full-stay); color: white }
.kind.short { background: var(--marking); color: var(--on-marking) }

/* Yellow on black, like the sign that tells a pilot where they are. */
.stand-sign {
  padding: .1rem .5rem; border-radius: .3rem; background: #16191d; color: var(--marking);
  font-size: .85rem; font-weight: 650; white-space: nowrap;
}

.opening {
  display: flex; flex-wrap: wrap; align-items: center; gap: .5rem 1rem; padding: .85rem 1rem;
  border: 1px solid light-dark(#9ad3ae, #27623c); border-radius: var(--radius); background: light-dark(#eefaf2, #10271a);
}
.opening > svg { width: 1.6rem; height: 1.6rem; color: light-dark(#177a3d, #6fd492) }
.opening p { flex: 1 1 16rem; display: grid; max-width: none; margin: 0 }

/* Signing in */
.entrance { display: grid; min-height: 100dvh; grid-template-columns: 1fr 1fr }
.entrance > aside {
  display: grid; align-content: center; gap: 1.25rem; padding: clamp(1.5rem, 6vw, 6rem);
  color: white; font-size: 1.1rem; background: linear-gradient(165deg, #1a74c4, var(--sea));
  border-inline-end: .5rem solid var(--marking);
}
.entrance > main { align-self: center; justify-self: center; width: min(100%, 27rem); padding: 1.5rem }
.entrance > aside p { margin: 0 }
.wordmark { display: flex; align-items: center; gap: .6rem; font-weight: 600 }
.pitch { font-size: clamp(1.6rem, 3.6vw, 3rem); font-weight: 650; line-height: 1.1; letter-spacing: -.02em }

.sign-in { width: 100%; max-width: 24rem; margin-inline: auto }
.signed-out { visibility: hidden }
.sign-in-again { width: 26rem; border: 0; background: none; box-shadow: none }
.sign-in-again[open] { display: grid; gap: 1rem }
.sign-in-again > .row { order: -1 }
.sign-in-again::backdrop { background: var(--background) }
fieldset[name=code] { display: contents }

@media (max-width: 60rem) {
  .with-sidebar, .request { grid-template-columns: minmax(0, 1fr) }
}

@media (max-width: 48rem) {
  .entrance { grid-template: auto 1fr / 1fr }
  .entrance > aside { font-size: 1rem; gap: .75rem; border-inline-end: 0; border-bottom: .4rem solid var(--marking) }
  .entrance > main { align-self: start }
}
