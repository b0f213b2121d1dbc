/* The stage is as large as the window's height allows, and the instruments have the rest. */
main {
  display: grid;
  grid-template-columns: clamp(570px, min(100dvh - 215px, 50vw), 900px) minmax(0, 760px);
  justify-content: center;
  align-items: start;
  gap: 12px 16px;
  padding: 12px 20px;
}

.masthead { grid-column: 1 / -1; display: grid; grid-template-columns: subgrid; align-items: center; row-gap: 3px }
.title { display: flex; align-items: baseline; justify-content: space-between; gap: 12px }
.masthead h1 { margin: 0; font-size: 30px; line-height: 1.15 }
.masthead p { align-self: start; margin: 0; line-height: 1.3 }
.how { color: var(--muted-foreground) }
.story { font-family: var(--font-heading); font-size: 15px; font-style: italic }

.theater {
  overflow: hidden;
  border: 1px solid var(--border);
  border-radius: 12px;
  background: var(--card);
  box-shadow: 0 6px 20px rgb(60 35 10 / 0.16);
}

.instruments { display: grid; grid-template-columns: minmax(0, 1fr); gap: 12px }
.panel { padding: 12px 14px; border: 1px solid var(--border); border-radius: 12px; background: var(--card) }
.logbook { grid-column: 1 / -1 }
.inspector { display: grid; grid-template-columns: minmax(0, 1.2fr) minmax(0, 1fr); gap: 12px 20px }

@media (max-width: 1180px) {
  .inspector { grid-template-columns: minmax(0, 1fr) }
}

@media (max-width: 1060px) {
  main { grid-template-columns: minmax(0, 660px); padding-inline: 10px }
  .how { grid-row: 2; padding-bottom: 6px }
  .story { min-height: 2.6em }
}

@media (620px < width <= 1060px) {
  .inspector { grid-template-columns: minmax(0, 1.2fr) minmax(0, 1fr) }
}
