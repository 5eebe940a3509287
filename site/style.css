@import "stet/look";

@palette { color: #ff9d7e; gray: cool }

/* The first three match the canvas's colors, which are in src/paint/pen.stet. */
:root {
  --paper: #123f80;
  --chalk: #f2f7ff;
  --pencil: #ff9d7e;
  --panel: #0f3771;
  --faint: #b4c9ea;
  --rule: 1px solid rgb(242 247 255 / 70%);
  --margin: 12px;
  --radius: 0px;
  --font-sans: "DIN Alternate", Bahnschrift, "Liberation Sans Narrow", "Arial Narrow", sans-serif;
  --font-heading: var(--font-sans);
  --font-hand: Georgia, "Liberation Serif", serif;
}

/* The panels are sized in rem, and each layout at the end of this file says how many rem it needs
   --across and --down the window. The panels grow with the browser's font size until they have just
   that, but aren't squeezed below 16px. */
:root { font-size: min(1rem, max(16px, min(100vw / var(--across), 100svh / var(--down)))) }

html, body { background: var(--paper); overflow: hidden }

main { position: fixed; inset: 0; color: var(--chalk); font-size: 1rem; line-height: 1.35 }

/* The sheet's border is drawn round this box, so the box is what can be seen of the drawing. */
.border {
  position: absolute;
  inset: calc(var(--margin) + 2px);
  box-shadow: 0 0 0 2px var(--chalk), 0 0 0 calc(var(--margin) + 2px) var(--panel);
  pointer-events: none;
}

canvas {
  position: absolute;
  inset: 0;
  width: 100%;
  height: 100%;
  touch-action: none;
  cursor: crosshair;
}

h1, h2, dt, button { text-transform: uppercase; letter-spacing: 0.08em }
h1, h2, p, dl, dd { margin: 0 }
h1 { font-size: 1.45rem; letter-spacing: 0.14em }
h2 { font-size: 1.05rem }

.note, .call-space { font: italic 1rem/1.35 var(--font-hand); color: var(--pencil) }
.panel { position: absolute; background: var(--panel); border: var(--rule) }

button {
  background: var(--panel);
  border: var(--rule);
  color: var(--chalk);
  font-size: 0.85rem;
  min-height: 2.6rem;
  white-space: nowrap;
  touch-action: manipulation;
}

button:hover:enabled { background: #27589c }
button:disabled { opacity: 1; color: #7894c0; border-color: #4f73a8 }

main > header {
  top: var(--margin);
  left: var(--margin);
  display: grid;
  gap: 0.5rem;
  padding: 0.7rem 1.1rem;
}

main > header p { max-width: 23rem }
.for-touch { display: none }

@media (pointer: coarse) {
  .for-touch { display: block }
  .for-keys { display: none }
}

.handlebars {
  position: absolute;
  left: calc(var(--margin) + 1rem);
  bottom: calc(var(--margin) + 1rem);
  display: flex;
  align-items: center;
  gap: 0.5rem;
  pointer-events: none;
}

.handlebars button { pointer-events: auto }
.handlebars button:not(.bell) { width: 7.6rem; padding: 0 0.6rem; white-space: normal; line-height: 1.15 }

.handlebars .note, .call-space {
  position: absolute;
  inset: auto 0 calc(100% + 0.5rem);
  width: fit-content;
  margin-inline: auto;
  padding: 0.2rem 0.6rem;
  background: var(--panel);
  text-align: center;
}

.handlebars .note:empty { padding: 0 }
.call-space { background: none }
.call-space::before { content: attr(data-call); visibility: hidden }

button.bell {
  flex-direction: column;
  gap: 0.1rem;
  width: 4.8rem;
  height: 4.8rem;
  border: 2px solid var(--pencil);
  border-radius: 50%;
  color: var(--pencil);
  font-weight: bold;
}

button.bell svg { width: 1.7rem; height: 1.7rem }
button.bell:active svg { rotate: 18deg }
button.bell.is-heard { background: var(--pencil); color: var(--panel) }

.title-block { right: var(--margin); bottom: var(--margin); width: 24rem }
.title-block .subject { display: grid; align-content: center; min-height: 4.2rem; padding: 0.4rem 0.8rem }
.title-block .teller { color: var(--faint); white-space: nowrap }
.title-block del { color: var(--faint); text-decoration: line-through var(--pencil) 2px }
.title-block dl { display: flex; gap: 0; border-top: var(--rule) }
.title-block dl div { display: block; flex: auto; padding: 0.35rem 0 0.5rem 0.8rem }
.title-block dl div + div { border-left: var(--rule) }
.title-block dt { color: var(--faint); font-size: 0.7rem }
.title-block dd { font-weight: bold; white-space: nowrap }

.tools { position: absolute; top: var(--margin); right: var(--margin); display: flex }
.tools button { margin-left: -1px }
.tools button[aria-pressed="true"] { background: var(--chalk); color: var(--panel) }

dialog { background: var(--panel); color: var(--chalk); border: 2px solid var(--chalk); font-size: 1rem }
dialog::backdrop { background: rgb(6 24 58 / 55%); backdrop-filter: none }
dialog p { margin-block: 0.5rem; color: var(--faint) }
dialog .stack { --gap: 0.5rem; margin-block: 1rem }
dialog .stack button { width: 100% }
dialog ol { margin-block: 0.75rem }
dialog dt { text-transform: none; letter-spacing: 0 }
dialog input { background: var(--paper); border: var(--rule); color: var(--chalk); font-size: 1rem }
dialog kbd { background: none; color: var(--chalk) }
dialog kbd kbd { border: var(--rule) }

dialog.schedule {
  width: min(50rem, 94vw);
  max-width: none;
  --background: var(--panel);
  --card: var(--panel);
  --muted: var(--paper);
  --row-background: var(--panel);
  --border: #4f73a8;
  --muted-foreground: var(--faint);
}

dialog.schedule h2 { margin-bottom: 0.75rem }
dialog.schedule footer { position: sticky; bottom: 0; z-index: 2 }
dialog .record { display: flex; flex-wrap: wrap; column-gap: 0.8rem; color: var(--chalk) }
td.revised { font: italic 1rem var(--font-hand); color: var(--pencil) }

.stamp {
  position: absolute;
  top: 5.5rem;
  right: 3.5rem;
  display: grid;
  gap: 0.5rem;
  width: 17rem;
  padding: 0.8rem 1.2rem 1.2rem;
  border: 6px double var(--pencil);
  background: var(--panel);
  text-align: center;
  rotate: -5deg;
  animation: ink 0.25s 0.8s backwards, stamp 0.25s 0.8s; /* It's measured while it waits. */
}

.stamp strong { color: var(--pencil); font-size: 2.3rem; letter-spacing: 0.12em; text-transform: uppercase }
@keyframes ink { from { opacity: 0 } }
@keyframes stamp { from { scale: 2 } }

/* The layouts, from the largest window to the smallest. A window gets every block that it fits, and
   a later block overrides an earlier one. */

/* A large window, which has the rules above. Its heading stops short of the tools. */
:root { --across: 57; --down: 31 }

@media (min-width: 1161px) {
  :root { --tools-width: 33.5rem } /* Five tools, three with words, and some to spare. */
  main > header { max-width: calc(100% - 2 * var(--margin) - var(--tools-width)) }
}

/* A laptop. The tools lose their words, and the buttons by the bell lose their icons. */
@media (max-width: 1160px) {
  :root { --across: 52 }
  .tools span { display: none }
  .handlebars button:not(.bell) { width: 6.2rem; font-size: 0.75rem }
  .handlebars button:not(.bell) svg { display: none }
}

/* A tablet. The border is thinner, and the panels are tighter. */
@media (max-width: 860px) {
  :root { --across: 41.5; --margin: 5px }
  h1 { font-size: 1.1rem }
  main > header { padding: 0.55rem 0.8rem }
  .handlebars { left: calc(var(--margin) + 0.5rem); bottom: calc(var(--margin) + 0.5rem); gap: 0.25rem }
  .handlebars button:not(.bell) { width: 4.5rem; padding: 0 0.2rem; letter-spacing: 0.03em }
  .title-block { width: 21rem; font-size: 0.9rem }
  .title-block h2 { font-size: 0.95rem }
}

/* A narrow window. The heading gets what the tools leave, and the title block what the bell does. */
@media (max-width: 660px) {
  :root {
    --across: 35.5;
    --down: 40;
    --tools-width: 13rem; /* Five icons in a row, and some to spare. */
    --handlebars-width: 17rem; /* The bell, its three buttons and the margins beside them. */
  }

  h1 { font-size: 0.95rem }
  main > header { max-width: calc(100% - 2 * var(--margin) - var(--tools-width)) }
  main > header p, main > header .note, .handlebars .note, .call-space { font-size: 0.85rem }
  .handlebars button:not(.bell) { width: 3.6rem; font-size: 0.7rem; letter-spacing: 0 }
  button.bell { width: 4rem; height: 4rem; padding: 0 }
  .title-block { width: calc(100% - var(--handlebars-width)) }

  .stamp { top: 4.2rem; left: 1.5rem; gap: 0.2rem; width: 14rem; padding: 0.3rem 0.5rem 0.5rem }
  .stamp strong { font-size: 1.3rem }
  .stamp .note { font-size: 0.8rem }
  .stamp button { padding-inline: 0; font-size: 0.75rem }

  /* A ride can start beside any marvel, whose words need room under the opening ones. */
  @media (max-height: 640px) {
    :root { --down: 35.5 }
    main > header:has(p) { gap: 0.1rem; padding-block: 0.3rem }
    main > header p, main > header .note { line-height: 1.15 }
  }
}

/* A sideways phone, or any other low window. It can be of any width, so it has its own copy of a
   tablet's tight panels, and of a narrow window's opening words and stamp. */
@media (max-height: 480px) {
  :root { --down: 20; --margin: 5px }
  main > header { padding: 0.55rem 0.8rem }
  main > header:has(p) { gap: 0.1rem; padding-block: 0.3rem }
  main > header p, main > header .note { font-size: 0.85rem; line-height: 1.15 }
  .handlebars { left: calc(var(--margin) + 0.5rem); bottom: calc(var(--margin) + 0.5rem) }
  .title-block { font-size: 0.9rem }
  .title-block h2 { font-size: 0.95rem }

  /* A narrow window has made these smaller still. */
  @media (min-width: 661px) {
    h1 { font-size: 1.1rem }
    .title-block { width: 21rem }
  }

  /* The title block leaves most of its height to the whole sheet. */
  .title-block.is-brief .subject { display: none }
  .title-block.is-brief dl { border-top: none }

  /* The view keeps clear of the lie's call, so a remark takes as little as it can. */
  .handlebars .note, .call-space {
    bottom: calc(100% + 0.2rem);
    padding: 0 0.3rem;
    font-size: 0.85rem;
    line-height: 1.15;
  }

  /* The left is for the lie, which can own up while the stamp is showing. */
  .stamp { inset: 4.2rem 1rem auto auto; gap: 0.2rem; width: 14rem; padding: 0.3rem 0.5rem 0.5rem }
  .stamp strong { font-size: 1.3rem }
  .stamp .note { font-size: 0.8rem }
  .stamp button { padding-inline: 0; font-size: 0.75rem }
}

/* An upright phone. The tools are in a column, and the bell is above the title block. */
@media (max-width: 560px) {
  :root {
    --across: 20;
    --tools-width: 2.65rem; /* One icon. */
    --title-block-room: 8.4rem; /* The block at its usual height, with a gap above and below. */
  }

  .tools { flex-direction: column }
  .tools button { width: var(--tools-width); margin: 0 0 -1px; padding: 0 }

  /* The buttons keep their place over the title block, unless it grows tall enough to reach them. */
  main {
    display: grid;
    grid-template: 1fr auto minmax(var(--title-block-room), auto) / 100%;
    padding-inline: var(--margin);
  }

  main > div:has(.handlebars) { grid-row: 2 }
  .handlebars, .title-block { position: relative; inset: auto }
  .handlebars { justify-content: center }
  .handlebars button:not(.bell) { width: 4.6rem; font-size: 0.75rem; letter-spacing: 0.03em }
  .title-block { grid-row: 3; align-self: end; width: auto; margin-bottom: var(--margin) }
  .stamp { top: 5.5rem }
}
