.masthead {
  display: flex;
  flex-wrap: wrap;
  align-items: center;
  gap: 10px;
  padding: 8px 16px;
  background: #0a3542;
}

h1 { margin: 0; font-size: 17px; line-height: 1.1; color: #fff }
.tagline { display: none; margin: 0 0 0 8px; color: #a9d3de }
main { display: grid; grid-template-columns: minmax(0, 1fr) }
.overview { display: grid; grid-template-columns: minmax(0, 1fr); gap: 10px; padding: 16px }

.hall {
  overflow: hidden;
  border: 1px solid var(--border);
  border-radius: 12px;
  background: var(--card);
}

/* The zoom buttons sit beside the key, where they cover none of the picture. */
.hall :global(.zoomable-buttons) {
  inset: calc(100% + 3px) 6px auto auto;
  scale: 0.8;
  transform-origin: top right;
}

aside { padding: 8px 16px 24px; background: var(--card) }
.form { display: grid; grid-template-columns: minmax(0, 1fr); gap: 18px; padding-top: 14px }

/* On a wide screen the controls scroll by themselves, so the drawing stays in sight. The width has
   to match narrowest_desk in drawing/zooming.stet. */
@media screen and (min-width: 900px) {
  .masthead { position: sticky; top: 0; z-index: 5; height: 52px }
  main { grid-template: auto 1fr / 350px minmax(0, 1fr) }
  .overview { padding: 16px 24px 8px }

  aside {
    position: sticky;
    top: 52px;
    grid-area: 1 / 1 / 3;
    height: calc(100dvh - 52px);
    overflow-y: auto;
    border-right: 1px solid var(--border);
  }
}

@media (min-width: 1050px) {
  .tagline { display: block }
}
