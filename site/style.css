@import "stet/look";

@palette { color: #17694a; gray: warm }

:root {
  --radius: 8px;
  --desk: light-dark(#f3f1ea, #121311);
  --gutter: max(clamp(0.6rem, 2vw, 1.5rem), 50vw - 48rem);
}

html, body { background: var(--desk) }

@media (prefers-reduced-motion: no-preference) {
  html { scroll-behavior: smooth }
}

/* A name can be wider than a phone, so it wraps in whatever holds a sentence. */
p, li, h2, label, small, .toast, [role=menu] { overflow-wrap: anywhere }
[role=menuitemradio] { height: auto; white-space: normal }

.page { display: flex; flex-direction: column; min-height: 100dvh }

main { flex: 1; padding: 1rem var(--gutter) 3rem }

.desk {
  --square-size: 3.2rem;
  display: grid;
  align-content: start;
  grid-template-columns: minmax(0, 1fr);
  gap: 1rem;
}

.page > .alert { flex-wrap: wrap; align-items: center; margin: 0; padding-inline: var(--gutter); border-radius: 0 }
.not-saved { position: sticky; top: 0; z-index: 10 }
.not-saved button { max-width: 100%; white-space: normal }

@media (width >= 68rem) {
  .desk { grid-template-columns: minmax(0, 11fr) minmax(0, 9fr) }
  .desk.many-teams { --square-size: 2.7rem; grid-template-columns: minmax(0, 1fr) 30rem }
}

.panel {
  min-width: 0;
  padding: clamp(0.7rem, 1.5vw, 1.1rem);
  border: 1px solid var(--border);
  border-radius: 14px;
  background: var(--card);
}

.panel > header {
  display: flex;
  flex-wrap: wrap;
  align-items: center;
  justify-content: space-between;
  gap: 0.4rem 1rem;
  min-height: 2.3rem;
  margin-bottom: 0.5rem;
}

.panel h2 { margin: 0; font-size: 1.15rem }
.panel h2 small { margin-left: 0.4rem }
.panel > header small { color: var(--muted-foreground); font-size: 0.8rem; font-weight: 400; letter-spacing: 0 }

/* A data table that sits in a panel needs no frame of its own. */
.bare { border: 0; border-radius: 0; background: none }
.bare tr { --row-background: transparent; border: 0 }
.bare :is(th, td) { padding-inline: clamp(0.25rem, 0.7vw, 0.6rem) }
.bare th { background: none; font-size: 0.72rem }

/* A dialog with a form on one side, and its effect on the other */

.two-sided { width: min(64rem, 100vw - 1rem); max-width: none; max-height: 94dvh; margin-top: 3vh }
.two-sided .sides { display: grid; grid-template-columns: minmax(0, 1fr); gap: 1.5rem }
.two-sided fieldset { min-width: 0; margin: 0; padding: 0; border: 0 }
.two-sided small { display: block; color: var(--muted-foreground); font-size: 0.76rem; line-height: 1.35 }
.two-sided footer small { flex: 1 1 14rem; align-self: center }

/* Its buttons are in the corner where messages come up, so the page moves those while it's open. */
.toasts.at-the-top { --toasts-inset: 1rem 1rem auto auto }

@media (width >= 52rem) {
  .two-sided .sides { grid-template-columns: minmax(0, 2fr) minmax(0, 3fr) }
}

/* Teams */

.team {
  display: inline-flex;
  align-items: center;
  gap: 0.5em;
  min-width: 0;
  max-width: 100%;
  font-weight: 600;
  vertical-align: middle;
}

/* Names often differ only at the end, so a long one wraps. */
.team-name {
  min-width: 0;
  line-height: 1.15;
  text-align: start;
  white-space: normal;
  overflow-wrap: break-word;
}

.crest {
  display: inline-grid;
  flex: none;
  place-items: center;
  min-width: 1.5rem;
  height: 1.65rem;
  padding: 0 2px 2px;
  border-radius: 4px 4px 50% 50%;
  background: oklch(0.5 0.13 var(--hue));
  color: white;
  font-size: 0.6rem;
  font-weight: 700;
  line-height: 1;
  white-space: nowrap;
  print-color-adjust: exact;
}

.crest::before { content: attr(data-initials) }

.withdrawn .team-name { text-decoration: line-through }
.withdrawn .crest { filter: grayscale(1); opacity: 0.5 }

/* Results. A view's own rules can override these, since they have no specificity. */

:where(.verdict-win) { --fill: light-dark(#d9f1e0, #173a27); --ink: light-dark(#14593a, #93e0b1) }
:where(.verdict-tie) { --fill: light-dark(#fbf0cf, #3a3115); --ink: light-dark(#6d5206, #ecd183) }
:where(.verdict-loss, .verdict-forfeit) { --fill: light-dark(#fbe7e3, #3d211e); --ink: light-dark(#96352a, #f2aca1) }
:where(.verdict-no_game) { --fill: var(--secondary); --ink: var(--foreground) }

.diagonal {
  background: repeating-linear-gradient(45deg, var(--accent) 0 2px, var(--secondary) 2px 7px);
}

/* Pencil. The page turns to blue graph paper, so that it can't be taken for the official one. */

.in-pencil {
  @palette { color: #3a5bbf }
}

.in-pencil .panel {
  border: 1px dashed var(--primary-text);
}

main.in-pencil {
  --graph-line: light-dark(#3a5bbf26, #9db4ff1c);
  background:
    linear-gradient(var(--graph-line) 1px, transparent 0) 0 0 / 16px 16px,
    linear-gradient(90deg, var(--graph-line) 1px, transparent 0) 0 0 / 16px 16px,
    light-dark(#eef2fb, #11141c);
}

.source-penciled {
  --fill: var(--selected);
  --ink: var(--primary-text);
  box-shadow: inset 0 0 0 2px var(--primary-text);
  font-family: "Segoe Print", "Bradley Hand", "Chalkboard SE", cursive;
  font-style: italic;
}

.unofficial {
  padding: 0.1rem 0.6rem;
  border: 2px solid;
  border-radius: 5px;
  color: var(--primary-text);
  font-size: 0.7rem;
  font-weight: 700;
  letter-spacing: 0.06em;
  text-transform: uppercase;
  rotate: -1.5deg;
}

@media print {
  :root { --desk: white; --gutter: 0px; print-color-adjust: exact }
  .panel { break-inside: avoid }
}
