.caption { min-height: 4.6rem; margin: 0.75rem 0 0; text-align: center; color: var(--muted-foreground) }
.caption p { margin: 0 }
.caption [role=status] { color: var(--parchment); font: italic 1.25rem var(--font-heading) }

@media (min-width: 32rem) { .caption { min-height: 0 } }
