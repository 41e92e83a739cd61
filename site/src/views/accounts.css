section :global(.when) { white-space: nowrap }
