@import "stet/look";

@palette { color: #9557d8; gray: warm; buttons: ink }

/* The page is a sheet of drawing paper, so it stays light in dark mode. */
:root {
  color-scheme: only light;
  --ink: #33263a;
  --paper: #fffaec;
  --fizz: #d4f52c;
  --background: var(--paper);
  --foreground: var(--ink);
  --hand-drawn: 14px 9px 15px 8px / 9px 15px 8px 14px;
  --font-sans: "Chalkboard SE", "Comic Sans MS", "Comic Neue", ui-rounded, system-ui, sans-serif;
}

/* The picture is as large as it can be with the controls still in view. */
main {
  width: min(100%, max(56rem, (100dvh - 7.25rem) * 1600 / 960));
  margin-inline: auto;
}

.picture canvas {
  display: block;
  width: 100%;
  aspect-ratio: 1600 / 960;
}

button {
  border: 2.5px solid var(--ink);
  border-radius: var(--hand-drawn);
  background: #fffdf6;
  color: var(--ink);
  font-weight: 700;
}

button:hover:enabled { background: #ffefc6 }
button[aria-pressed="true"]:enabled { background: #ffd93b }

.desk {
  display: flex;
  align-items: center;
  gap: 0.5rem 1rem;
  padding-inline: 1rem;
}

.date { display: grid; flex: 0 0 8.5rem; line-height: 1.25 }
.date strong { font-size: 1.1rem }
.controls, .paces { display: flex; gap: 0.3rem }
.controls { gap: 0.7rem }
