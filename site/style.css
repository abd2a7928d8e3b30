@import "stet/look";

@palette { color: #8c2332; gray: warm }

:root {
  --font-heading: Charter, "Iowan Old Style", "Palatino Linotype", Georgia, "Liberation Serif", serif;
  --radius: 0.45rem;
  --tint: color-mix(in srgb, var(--primary-text) 11%, transparent);
  --good: light-dark(#23704a, #74cf9f);
  --caution: light-dark(#96590a, #f0b75a);
  --bad: light-dark(#c02a22, #ff8e85);
  --caution-tint: color-mix(in srgb, #eaa62c 17%, transparent);
  --desk: light-dark(#ebe5dc, #141110);
  --paper: light-dark(#fffefb, #262120);
}

/* The form's side of the page. Each view's own styles are in the file beside it. */
.form-side { position: relative; container-type: inline-size; outline: none }

.step {
  display: grid;
  grid-template-columns: minmax(0, 1fr);
  gap: 1.1rem;
  max-width: 54rem;
  margin: 0 auto;
  padding: 1.5rem clamp(1rem, 4cqi, 2rem) 3rem;
}

.step > header { display: flex; flex-wrap: wrap; align-items: center; gap: 0.5rem }
.step hgroup { flex: 1 1 16rem }
.step h2 { font-family: var(--font-heading); font-size: 1.7rem }
.step h3 { font-size: 1rem }
.field-pair { display: grid; align-items: start; gap: 0.9rem }
.text-field { display: grid; gap: 0.25rem; overflow-wrap: anywhere }
.text-field input { width: 100% }

@container (width > 30rem) {
  .field-pair { grid-template-columns: 1fr 1fr }
}

/* This is an institution's number. */
.numeral {
  display: inline-grid;
  flex: none;
  place-items: center;
  min-width: 1.4rem;
  height: 1.4rem;
  border-radius: 1rem;
  background: var(--tint);
  color: var(--primary-text);
  font-size: 0.75rem;
  font-weight: 600;
}

/* The preview's side of the page. */
.desk {
  position: relative;
  display: grid;
  grid-template-columns: minmax(0, 46rem);
  /* A row of automatic height would shrink to its sheet's min-height, to fit the desk. */
  grid-auto-rows: max-content;
  place-content: start center;
  gap: 1.5rem;
  padding: clamp(0.75rem, 2vw, 2rem);
  background: var(--desk);
}

.memo {
  padding: 0.8rem 1rem;
  border-radius: 2px;
  background: light-dark(#fff6d9, #342b1b);
  box-shadow: 0 1px 3px #0002;
}

.paper {
  padding: clamp(1.25rem, 3vw, 3rem);
  border-radius: 2px;
  background: var(--paper);
  box-shadow: 0 1px 2px #0002, 0 10px 30px -12px #0004;
  font: 1rem/1.5 var(--font-heading);
  overflow-wrap: anywhere;
}

@media screen and (min-width: 64rem) {
  .app { display: flex; flex-direction: column; height: 100dvh }
  .app > main { flex: 1; min-height: 0 }
  .form-side, .desk { height: 100%; overflow-y: auto }
  .paper:only-of-type { min-height: 65vh }
}

/* A printout has just the documents, each on a fresh sheet, whichever step is open. */
.printout { display: none }

@page { margin: 2cm }

@media print {
  .app > :not(.printout) { display: none !important }
  .printout { display: block }
  .paper { padding: 0; background: none; box-shadow: none }
  .paper + .paper { break-before: page }
}
