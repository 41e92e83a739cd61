/* A whole recipe takes many columns, so they stand close, and their headings wrap. */
@media (width > 48rem) {
  section :global(:is(th, td)) { padding-inline: .35rem }
  section :global(th) { vertical-align: bottom }
  section :global(th button) { height: auto; white-space: normal; text-align: inherit }
  .link { white-space: nowrap }
}
