@import "stet/look";

@palette { color: #17697c; gray: warm }

:root {
  --ink: #1d2f3c;
  --faded-ink: #55636b;
  --paper: #f5efe0;
  --sheet: #fffcf4;
  --ruling: #ddd2b8;
  --brass: #ffd166;
  --good: #22704a;
  --bad: #b23a26;
  --font-heading: "Iowan Old Style", "Palatino Linotype", Palatino, Georgia, serif;
}

:root, body, main { background: var(--paper); color: var(--ink) }

main {
  display: grid;
  grid-template-columns: minmax(0, 1fr);
  gap: 12px;
  max-width: 1360px;
  margin: auto;
  padding: 12px 24px 48px;
}
main > header { display: flex; flex-wrap: wrap; align-items: center; gap: 4px 24px }
[role="tablist"] { max-width: 100%; margin: 0 auto }
[role="tabpanel"] { margin: 0; padding: 0 }

h1 { margin: 0; font-size: 1.6rem }
h2, h3, h4 { margin: 0; font-family: var(--font-heading) }
p { margin: 0 }
h1 i { font-size: 1.1rem; font-weight: 400 }

dialog { width: 44rem; max-width: calc(100vw - 24px) }

/* The chart gives up some width in a low window, so that the threads below it stay in sight. */
.desk {
  display: grid;
  grid-template-columns: minmax(0, max(760px, (100dvh - 400px) * 1.7)) minmax(400px, 1fr);
  gap: 12px 20px;
  align-items: start;
}

aside .row > button:not(.onward) { border-color: var(--ruling); background-color: var(--sheet) }
.desk > .stack { --gap: 10px }

.sheet {
  --background: var(--sheet);
  grid-column: 1 / -1;
  padding: 10px 16px;
  border: 1px solid var(--ruling);
  border-radius: 12px;
  background: var(--sheet);
}

.both-days { display: grid; grid-template-columns: 1fr 1fr; gap: 16px 40px }
.both-days :is(h3, h4) {
  padding-bottom: 4px;
  border-bottom: 1px solid var(--ruling);
  font-size: 1.1rem;
}

@media (width < 900px) {
  main { padding-inline: 10px }
  main > header { justify-content: space-between; column-gap: 0 }
  h1 { font-size: 1.3rem }
  h1 i { font-size: 0.9rem }
  [role="tablist"] { order: 1; flex-wrap: wrap; row-gap: 0; width: 100% }
  .desk, .both-days { grid-template-columns: minmax(0, 1fr) }
}
