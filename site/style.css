@import "stet/look";

@palette { color: #9557d8; gray: warm; buttons: ink }

/* The page is a sheet of drawing paper, so it stays light in dark mode. */
:root {
  color-scheme: only light;
  --ink: #33263a;
  --paper: #fffaec;
  --fizz: #d4f52c;
  --background: var(--paper);
  --foreground: var(--ink);
  --hand-drawn: 14px 9px 15px 8px / 9px 15px 8px 14px;
  --font-sans: "Chalkboard SE", "Comic Sans MS", "Comic Neue", ui-rounded, system-ui, sans-serif;
}

/* The picture is as large as it can be with the controls still in view. */
main {
  --banner-height: 0rem;
  --verse-height: 0rem;
  --desk-height: calc(7rem + var(--banner-height) + var(--verse-height));
  --picture-width: min(100%, max(42rem, (100dvh - var(--desk-height)) * 1600 / 960));
  min-height: 100dvh;
  align-content: center;
  outline: none;
}

main:has(.banner) { --banner-height: 3rem }
main:has(.verse) { --verse-height: 2.5rem }

.picture { container-type: inline-size; width: var(--picture-width); margin-inline: auto }
.picture .over-target { cursor: pointer }

#note-tag {
  min-width: 0;
  padding: 0.25rem 0.6rem;
  border: 2.5px solid var(--ink);
  border-radius: var(--hand-drawn);
  background: #fffdf6;
  text-align: center;
  pointer-events: none;
}

#note-tag strong { display: block }

/* The zoom buttons wait in a corner of the sky, where they hide no notes. */
.picture .zoomable-buttons { inset: 13% auto auto 9% }

@media (hover: hover) and (width >= 36rem) {
  .picture:not(:hover, :focus-within) .zoomable-buttons { opacity: 0 }
}

.picture canvas {
  display: block;
  width: 100cqw;
  height: auto;
  max-height: none;
  aspect-ratio: 1600 / 960;
}

button:where(:not(.sortable-handle)) {
  border: 2.5px solid var(--ink);
  border-radius: var(--hand-drawn);
  background: #fffdf6;
  color: var(--ink);
  font-weight: 700;
}

button:hover:enabled { filter: brightness(0.94) }
button[aria-pressed="true"]:enabled { background: #ffd93b }

.desk {
  display: flex;
  align-items: center;
  gap: 0.5rem 1rem;
  max-width: max(76rem, var(--picture-width));
  margin-inline: auto;
  padding: 0.35rem 1rem;
}

.desk p { margin: 0 }
.desk.banner { justify-content: center; font-size: 1rem; font-weight: 700 }
.date { display: grid; flex: 0 0 9.5rem; white-space: nowrap; line-height: 1.25 }
.date strong { font-size: 1.1rem }
.news { flex: 1 1 0; font-style: italic; font-size: 1rem; line-height: 1.25 }
.controls, .paces { display: flex; gap: 0.3rem }
.controls { align-items: center; gap: 0.7rem }
.paces[hidden] { display: none }
.hum { min-width: 8.4rem; padding-inline: 0.3rem }
.encore { flex: 1; justify-content: center }
:is(.encore, .banner) button.offer { padding-block: 0.3rem }
.verse { display: grid; justify-content: center }

/* A warning stays until it's dismissed, so it's kept clear of the controls. */
@media (width >= 36rem) {
  .toasts { --toasts-inset: 1rem 1rem auto auto }
}

/* The row of names */

.choir {
  display: flex;
  flex-wrap: wrap;
  gap: 0.6rem 0;
}

.choir > li {
  position: relative;
  gap: 0;
  padding: 0;
  border: none;
  background: none;
}

.choir.fixed { column-gap: 0.5rem; margin: 0; padding: 0; list-style: none }
.choir.fixed > li { display: flex; margin: 0 }

button.name, .stalls button {
  background: color-mix(in srgb, var(--habit) 50%, white);
}

button.name { padding-inline: 0.5rem }
.choir .sortable-handle { width: 1.25rem; min-width: 0 }

.bubble, .hand {
  position: absolute;
  top: -0.5rem;
  right: -0.2rem;
  width: 1.1rem;
  height: 1.1rem;
  border: 2px solid var(--ink);
  border-radius: 50%;
}

.bubble {
  background:
    radial-gradient(circle at 32% 42%, var(--ink) 1.2px, transparent 1.8px),
    radial-gradient(circle at 68% 42%, var(--ink) 1.2px, transparent 1.8px),
    var(--fizz);
}

/* A volunteer has his hand up, where the hiccup will be. */
.hand { display: grid; place-content: center; width: 1.3rem; height: 1.3rem; background: #fffdf6 }
.hand svg { width: 0.85rem; height: 0.85rem; stroke-width: 2.5 }

.hint { flex: 1 1 10rem; font-size: 0.85rem; line-height: 1.25; text-align: end }

/* Cards */

dialog {
  width: min(39rem, 100vw - 1rem);
  max-width: none;
  border: 4px solid var(--ink);
  border-radius: 30px 18px 34px 16px / 18px 32px 16px 30px;
  background: var(--paper);
}

dialog::backdrop { background: rgb(51 38 58 / 0.25); backdrop-filter: none }
dialog .close { position: absolute; top: 0.8rem; right: 0.8rem; margin: 0 }

.likeness { display: flex; align-items: center; gap: 0.75rem }
.likeness canvas { flex: none; width: min(130px, 24vw); height: auto }
.likeness .stack { --gap: 0.6rem; align-items: start }
.likeness h2 { font-size: 1.5rem }
button:is(.offer, .volunteer) { height: auto; padding: 0.55rem 1rem; white-space: normal }
button.offer { background: #ffd93b }

.stalls { display: grid; grid-template-columns: repeat(8, 1fr); gap: 0.7rem 0.25rem }

.stalls button {
  position: relative;
  flex-direction: column;
  gap: 0;
  height: 4.5rem;
  padding: 0.6rem 0 0;
  border-radius: 50% 50% 5px 5px;
  font-size: 0.7rem;
}

.stalls strong { font-size: 1.2rem }
.stalls .bubble { right: calc(50% - 0.55rem) }

.uncopied {
  width: 100%;
  max-height: 40dvh;
  margin-top: 0.6rem;
  field-sizing: content;
  word-break: break-all;
}

.days { max-height: 60dvh; overflow-y: auto }
.day { display: flex; align-items: center; justify-content: space-between; margin: 0.8rem 0.3rem 0.2rem 0 }
.days h3 { margin: 0; scroll-margin-top: 0.8rem; outline: none }
.days ul { margin: 0; padding: 0; list-style: none }
.days li { display: flex; align-items: baseline; gap: 0.5rem }

.days li::before {
  content: "";
  flex: none;
  width: 0.85rem;
  height: 0.7rem;
  border: 2px solid var(--ink);
  border-radius: 50%;
  background: var(--habit);
}

@media (width < 76rem) {
  .controls { gap: 0.4rem }
  :is(.banner, .controls) button:not(.icon) { padding-inline: 0.4rem; font-size: min(0.8rem, 3.6vw) }
  .hum { min-width: 9.4em }
}

@media (width < 62rem) {
  .news { flex-basis: 50%; height: 3.75em; align-content: center; font-size: 0.9rem }
  .controls { flex-wrap: wrap }
  .desk { flex-wrap: wrap; justify-content: space-between }
  .hint { min-height: 2.5em; text-align: start }
  .news:has(.verse) { height: auto; flex-basis: 100% }
  .verse { justify-content: start }
}

@media (width < 36rem) {
  .picture .zoomable-buttons { position: static; justify-content: center }
  .banner p { flex-basis: 100%; text-align: center }
  .banner { column-gap: 0.4rem }
  .date { display: flex; align-items: baseline; gap: 0.6rem }
  .news { flex-basis: 100%; height: 2.5em }
  .choir { display: grid; grid-template-columns: repeat(4, minmax(0, 1fr)); width: 100% }
  .choir .sortable-handle { width: 0.7rem; padding: 0 }
  button.name { flex: 1; min-width: 0; padding-inline: 0; font-size: min(0.75rem, 3.2vw) }
  .stalls { grid-template-columns: repeat(4, 1fr) }
  .likeness h2 { margin-inline-end: 1.5rem; font-size: 1.15rem }
}
