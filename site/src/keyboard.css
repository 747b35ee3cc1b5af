.cursor { fill: none; stroke: white; stroke-width: 3; visibility: hidden }
details { margin: 0; padding: 0; border: 0; color: var(--muted-foreground); font-size: 0.8rem }
summary { padding: 0; font-weight: 400 }
p { margin: 0.5rem 0 }
