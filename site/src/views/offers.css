/* Each column takes the room that its figures need, and words wrap, so that none is cut off. */
#offers :global(table) { table-layout: auto; min-width: 0 !important }
#offers :global(:is(th, th *, td)) { white-space: normal }
#offers :global(th button) { height: auto; min-height: 2rem; text-align: inherit }
#offers :global(.name) { min-width: 6rem }
.buttons, .badge, .take-home, .value, .loss { white-space: nowrap }

.terms, .pension { line-height: 1.35 }
small { display: block; color: var(--muted-foreground); font-size: 0.78rem }
.link { font: inherit; font-weight: 600 }
.compared { font-weight: 700 }

/* This is the room that's left beside the rules. */
@container main (57rem <= width < 76rem) {
  #offers :global(:is(th, td)) { padding-inline: 0.25rem; font-size: 0.8rem }
}

/* With less, the table is kept narrow enough for its rows to become cards. */
@container main (width < 57rem) {
  .in-pane { max-width: 32rem }
}
