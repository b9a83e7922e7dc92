@import "stet/look";

@palette { color: #0f6b63; gray: warm }

:root {
  --font-heading: "Iowan Old Style", Charter, "Palatino Linotype", Georgia, serif;
  --font-address: ui-monospace, "SF Mono", Menlo, Consolas, "DejaVu Sans Mono", monospace;
}

h1 { font-size: 1.9rem; overflow-wrap: anywhere }

/* An outcome has the same color wherever it's drawn. */
.is-live { --tone: var(--success-mark) }
.is-forwarded { --tone: #4688e0 }
.is-chained { --tone: var(--warning-mark) }
.is-broken { --tone: var(--destructive) }

.outcome { display: inline-flex; align-items: center; gap: 0.45em; white-space: nowrap }
.outcome::before {
  content: "";
  width: 0.6em;
  height: 0.6em;
  border-radius: 50%;
  background: var(--tone);
}

.address { font-family: var(--font-address); font-size: 0.92em; overflow-wrap: anywhere }
a.address {
  color: inherit;
  text-decoration: underline dotted var(--input);
  text-underline-offset: 0.25em;
}
a.address:hover { color: var(--primary-text); text-decoration: underline }
.in-print {
  height: auto;
  white-space: normal;
  color: color-mix(in oklab, #8250df 60%, var(--foreground));
  background: #8250df22;
}

.privacy { white-space: normal }
.top-bar { display: flex; align-items: center; gap: 0.25rem; padding-bottom: 1rem }
.trace-box {
  display: flex;
  flex-flow: row nowrap;
  flex: 1;
  gap: 0.5rem;
  min-width: 0;
  max-width: 28rem;
  margin-inline-end: auto;
}
.trace-box input { flex: 1; min-width: 0 }

/* A journey is drawn as a railway line, with a ring at each stop and a solid terminus. */
dialog.trace { width: min(34rem, 100vw); max-width: 100vw }
.trace > header { flex-wrap: nowrap }
.trace h2 { font-size: 1.15rem }
.trace h3 { overflow-wrap: anywhere }
.trace > section { border-top: 1px solid var(--border); margin-top: 1.5rem; padding-top: 1.25rem }
.verdict { display: flex; flex-wrap: wrap; gap: 0.25rem 0.75rem }
.verdict .outcome { font-weight: 600 }
.journey {
  list-style: none;
  margin-block: 1rem;
  padding: 1.25rem;
  border-radius: var(--radius);
  background: color-mix(in oklab, var(--tone) 8%, transparent);
}
.journey li {
  position: relative;
  display: grid;
  justify-items: start;
  gap: 0.2rem;
  margin: 0;
  padding: 0 0 1.25rem 2.25rem;
}
.journey li::before {
  content: "";
  position: absolute;
  inset: 0.6rem auto -0.6rem 0.475rem;
  width: 0.3rem;
  background: var(--tone);
}
.journey li::after {
  content: "";
  position: absolute;
  z-index: 1;
  inset: 0 auto auto 0;
  box-sizing: border-box;
  width: 1.25rem;
  height: 1.25rem;
  border: 0.25rem solid var(--tone);
  border-radius: 50%;
  background: var(--card);
}
.journey li:last-child { padding-bottom: 0 }
.journey li:last-child::before { display: none }
.journey li:last-child::after { background: var(--tone) }
.journey.is-broken li:last-child::after { top: 0.35rem; height: 0.5rem; border-radius: 0.1rem }
.journey a { font-weight: 600 }
.journey small { color: var(--muted-foreground) }
.linked-from > li { align-items: baseline }
.forward-tree { max-height: 16rem; font-family: var(--font-address) }

/* On the map, outcomes differ in shape as well as in color. */
.address-map { display: flex; flex-wrap: wrap; gap: 0.5rem; list-style: none; padding: 0 }
.address-map li {
  flex: 1 1 auto;
  margin: 0;
  padding: 0.6rem 0.8rem 0.8rem;
  border-radius: var(--radius);
  background: var(--muted);
}
.dots {
  display: flex;
  flex-wrap: wrap;
  align-items: center;
  gap: 0.3rem;
  max-width: 28rem;
  margin-top: 0.4rem;
}
.dot {
  box-sizing: border-box;
  width: 1.1rem;
  height: 1.1rem;
  border-radius: 50%;
  background: var(--tone);
  transition: scale 0.1s;
}
.dot:hover { scale: 1.35 }
.dot.is-forwarded { background: none; border: 0.25rem solid var(--tone) }
.dot.is-chained { background: none; border: 0.42rem double var(--tone) }
.dot.is-broken { border-radius: 0.2rem }

.to-dos { --column-width: 24rem; --gap: 2.5rem; align-items: start }
.to-do > header { min-height: 2.25rem }
.to-do h2 { font-size: 1.25rem }
.to-do h2 .badge { font-family: var(--font-sans); vertical-align: middle }
.to-do .stack { --gap: 0.35rem }
.suggestions { --gap: 0.35rem }
.suggestions button { height: auto; white-space: normal; text-align: start }
.all-clear {
  display: flex;
  align-items: center;
  gap: 0.5rem;
  padding: 1rem;
  border-radius: var(--radius);
  color: var(--success);
  background: var(--success-soft);
}
.stops {
  display: flex;
  flex: 1;
  flex-wrap: wrap;
  gap: 0.25rem 0;
  list-style: none;
  margin: 0;
  padding: 0;
}
.stops li { margin: 0 }
.stops li + li::before { content: "→"; margin-inline: 0.4rem; color: var(--tone); font-weight: 700 }

/* A long address wraps, so that it doesn't push a table's last columns out of sight. */
tbody .address { display: inline-block; min-width: 8rem; white-space: normal }

/* A dialog hangs from the top, so that its fields stay put while its preview grows. */
dialog.change {
  width: min(46rem, 100vw - 1rem);
  max-width: none;
  max-height: 90dvh;
  margin-top: 5dvh;
}
.change form { max-width: none }
.pair {
  display: grid;
  grid-template-columns: repeat(auto-fit, minmax(14rem, 1fr));
  gap: 1rem;
  align-items: start;
}
.preview {
  display: grid;
  gap: 0.9rem;
  padding: 0.9rem 1rem;
  border-radius: var(--radius);
  background: var(--muted);
}
.preview:has(> .alert:only-child) { padding: 0 }
.preview .alert { max-height: 9rem; overflow: auto; overflow-wrap: anywhere }
.preview h3 { font: 600 0.85rem var(--font-sans) }
.preview ul { max-height: 9.5rem; overflow: auto; list-style: none; margin: 0.3rem 0 0; padding: 0 }
.preview li.address {
  display: grid;
  grid-template-columns: 1fr auto 1fr;
  gap: 0.6rem;
  margin: 0;
  padding-block: 0.15rem;
}
.preview b { font-weight: 400; color: var(--primary-text) }
.preview .removed li { text-decoration: line-through }
.replacements { list-style: none; margin: 0; padding: 0 }
.replacements > li {
  row-gap: 0.5rem;
  margin: 0;
  padding: 0.75rem 0.25rem;
  border-top: 1px solid var(--border);
}
.replacements .stack { --gap: 0.35rem }
@media (width > 40rem) {
  .replacements { max-height: 52dvh; overflow: auto }
}

.paste { --code-min-height: 13rem; --code-max-height: 22rem }
.paste .domain { max-width: 22rem }
.remarks { padding: 0.9rem 1rem; border-radius: var(--radius); background: var(--warning-soft) }
.remarks ul {
  max-height: 14rem;
  overflow: auto;
  overflow-wrap: anywhere;
  list-style: none;
  margin: 0.5rem 0 0;
  padding: 0;
}
.remarks li b { font-weight: 400; color: var(--warning) }

main > .alert, .all-clear { max-width: none }
.link-loops ul { max-height: 9rem; overflow: auto; list-style: none; margin: 0; padding: 0 }
.copy-out { --code-max-height: 24rem }
