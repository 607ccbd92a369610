@import "stet/look";

@palette { color: #7a3470; gray: warm }

:root {
  --radius: 0.6rem;
  --font-size: 0.95rem;
  --spacing: 4.25px;
  --font-heading: "Iowan Old Style", "Palatino Linotype", Palatino, Georgia, serif;
  --tint: color-mix(in oklab, var(--primary) 8%, var(--card));
  --late: light-dark(#a32117, #ffb4a8);
  --late-tint: light-dark(#fde3de, #52211c);
}

h1 { font-size: clamp(1.7rem, 4vw, 2.3rem); font-weight: 500; overflow-wrap: anywhere }
h2, h3 {
  font-family: var(--font-heading);
  font-size: 1.45rem;
  font-weight: 500;
  overflow-wrap: anywhere;
}
.brand { font-family: var(--font-heading); font-size: 1.15rem; white-space: nowrap }
.own-name { max-width: 10rem; overflow: hidden; text-overflow: ellipsis; white-space: nowrap }
.hint { display: block; margin-top: 0.25rem; color: var(--muted-foreground) }
.empty { border: 1px dashed var(--border); border-radius: 1rem }
.list.card { padding-block: 0.25rem }

.with-aside {
  display: grid;
  grid-template-columns: minmax(0, 1fr);
  gap: 1.5rem;
  align-items: start;
}
@media (min-width: 56rem) {
  .with-aside { grid-template-columns: minmax(0, 1fr) 23rem }
}

/* The owner's five links have to fit across a tablet. */
@media (width < 64rem) {
  .own-name { display: none }
}
@media (48rem < width < 54rem) {
  .shell > header nav svg { display: none }
}

/* Signing in */
.sign-in { width: 100%; max-width: 25rem; margin: 6vh auto 0 }
.sign-in > svg { width: 2.5rem; height: 2.5rem; color: var(--primary-text) }
.signed-out { visibility: hidden }
.sign-in-again { width: 26rem; border: 0; background: none; box-shadow: none }
.sign-in-again[open] { display: grid; gap: 1rem }
.sign-in-again > .row { order: -1 }
.sign-in-again::backdrop { background: var(--background) }

/* Terms */
.promise {
  padding: clamp(1.25rem, 4vw, 2rem);
  border-radius: 1rem;
  background: var(--tint);
  border: 1px solid var(--border);
}
.promise h2 {
  font-size: clamp(1.6rem, 3.5vw, 2.1rem);
  color: var(--primary-text);
  margin-bottom: 0.5rem;
}
.first-terms { max-width: 30rem }
.steps { display: grid; gap: 1.25rem; list-style: none; counter-reset: step }
.steps li {
  position: relative;
  padding-inline-start: 3rem;
  color: var(--muted-foreground);
  counter-increment: step;
}
.steps strong { display: block; color: var(--foreground) }
.steps li::before {
  content: counter(step);
  position: absolute;
  inset-inline-start: 0;
  display: grid;
  place-items: center;
  width: 2.1rem;
  height: 2.1rem;
  border-radius: 50%;
  background: var(--tint);
  color: var(--primary-text);
  font-weight: 600;
}

/* A pair */
.balance { align-self: stretch; justify-content: center }
.totals { display: grid; grid-template-columns: 1fr; gap: 0.4rem; margin: 0 }
.totals > div { display: flex; justify-content: space-between; align-items: baseline }
.totals dt { color: var(--muted-foreground) }
.totals dd { margin: 0; font-weight: 600 }

/* Entries */
.entries > li { flex-wrap: wrap }
.entry { flex: 1 1 13rem; min-width: 0; overflow-wrap: anywhere }
.entry small { white-space: normal }
.tinted {
  background: color-mix(in oklab, var(--primary) 13%, var(--card));
  color: var(--primary-text);
}
.tinted:hover { background: var(--primary); color: var(--primary-foreground) }
.entry-actions { display: flex; align-items: center; gap: 0.25rem; margin: auto 0 auto auto }
.entry-actions > .status { margin-inline-end: 0.5rem; font-size: 0.85rem }
.kind {
  display: grid;
  flex: none;
  place-items: center;
  width: 2.4rem;
  height: 2.4rem;
  border-radius: 50%;
  background: var(--muted);
  color: var(--muted-foreground);
}
.kind.lesson { background: var(--primary); color: var(--primary-foreground) }
.question {
  margin-top: 0.4rem;
  padding-inline-start: 0.6rem;
  border-inline-start: 2px solid var(--late);
  font-size: 0.9rem;
}

.when {
  display: grid;
  grid-template-columns: minmax(9.5rem, 2fr) 1fr 1fr;
  gap: 0.75rem;
  align-items: start;
}
.when input { width: 100%; min-width: 0 }
/* The three don't fit across a phone, so the day gets a row of its own. */
@media (width < 25rem) {
  .when { grid-template-columns: 1fr 1fr }
  .when > :first-child { grid-column: 1 / -1 }
}

/* Forms */
.form-dialog { width: 32rem }
.chips { display: flex; flex-wrap: wrap; gap: 0.4rem }
.partner {
  position: relative;
  display: flex;
  align-items: center;
  gap: 0.5rem;
  padding: 0.25rem 0.9rem 0.25rem 0.25rem;
  border: 1px solid var(--border);
  border-radius: 2rem;
  cursor: pointer;
}
.partner input { position: absolute; inset: 0; width: 100%; height: 100%; margin: 0; opacity: 0 }
.partner:has(:checked) {
  border-color: var(--primary);
  background: var(--primary);
  color: var(--primary-foreground);
}
.partner:has(:focus-visible) { outline: 2px solid var(--ring); outline-offset: 2px }

/* Today */
main.flow > section { border-top: 0; padding-top: 0 }
.cards {
  display: grid;
  grid-template-columns: repeat(auto-fill, minmax(min(100%, 19rem), 1fr));
  gap: 1rem;
  padding: 0;
  list-style: none;
}
.cards > li {
  position: relative;
  display: flex;
  flex-direction: column;
  gap: 1rem;
  margin: 0;
  overflow-wrap: anywhere;
}
.pair-card:hover { border-color: var(--primary) }
.pair-card a { color: inherit; font-weight: 600; text-decoration: none }
.pair-card a::after { content: ""; position: absolute; inset: 0; z-index: 1 }
.pair-card h3 { font-size: 1.7rem }
.pair-card .toward { margin-top: auto }

/* Waits */
.late { color: var(--late) }
.marked { --gap: 0.25rem 0.5rem }
.named { flex-wrap: nowrap; font-weight: 600 }
.wait { display: inline-flex; align-items: center; gap: 0.5rem }
.wait strong { min-width: 4rem }
.wait .track { width: clamp(3rem, 14vw, 12rem); border-radius: 1rem; background: var(--muted) }
.wait .bar {
  display: block;
  min-width: 0.5rem;
  height: 0.5rem;
  border-radius: inherit;
  background: var(--primary-text);
}
.wait.late .bar { background: var(--late) }

/* Wishes */
.wish { display: flex; gap: 0.5rem; overflow-wrap: anywhere }
.wish svg { flex: none; margin-top: 0.2em; color: var(--primary-text) }
.wish-form {
  display: grid;
  grid-template-columns: minmax(0, 26rem) auto;
  justify-content: start;
  align-items: end;
  gap: 0.5rem;
}
.wish-form > button { align-self: end }
