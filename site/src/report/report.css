.report { padding: 8px 16px 32px }
.report :global([role="tablist"]) { flex-wrap: wrap; row-gap: 0 }
.tables { display: grid; grid-template-columns: minmax(0, 1fr); gap: 12px; padding-top: 14px }

/* The width has to match narrowest_desk in drawing/zooming.stet. */
@media screen and (min-width: 900px) {
  .report { min-height: 440px; padding-inline: 24px }
}
