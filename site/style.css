@import "stet/look";

@palette { color: #e9bd5c; gray: cool }

:root {
  --night: #0a0b18;
  --panel: #151830;
  --seam: #292e52;
  --gold: #ffd87a;
  --old-gold: #8f7440;
  --parchment: #efe6d2;
  --font-heading: "Iowan Old Style", "Palatino Linotype", Palatino, Georgia, "Liberation Serif", serif;
}

.choir-0 { --tone: var(--gold) }
.choir-1 { --tone: #6fd6f2 }
.choir-2 { --tone: #f58fb8 }
.choir-3 { --tone: #7fe3b0 }
.choir-4 { --tone: #c19bff }
.choir-5 { --tone: #ffa072 }
.choir-6 { --tone: #8aa9ff }
.choir-7 { --tone: #c5e37a }

:root, body, main { background: var(--night); color: var(--parchment) }

main {
  display: grid;
  grid-template-areas: "header" "stage" "controls" "choirs";
  grid-template-columns: minmax(0, 1fr);
  gap: 1.25rem 1.5rem;
  max-width: 44rem;
  margin: auto;
  padding: 1rem;
}

main > header { grid-area: header }
main > header p { margin: 0.6rem 0 0; color: var(--muted-foreground) }
.stage { grid-area: stage; margin-inline: -0.75rem }

h1 { margin: 0; font-size: 2rem; font-weight: 400; line-height: 1.05 }
h1 em { color: var(--gold); white-space: nowrap }
h2 { margin: 0; font: italic 1.25rem var(--font-heading) }

@media (min-width: 70rem) {
  main {
    grid-template-areas: "header stage choirs" "controls stage choirs";
    grid-template-columns: 15rem minmax(0, max(30rem, 100dvh - 6.5rem)) 19rem;
    grid-template-rows: auto 1fr;
    justify-content: space-evenly;
    max-width: none;
    min-height: 100dvh;
    padding: 1.5rem 1.5rem 1rem;
  }

  .stage {
    position: sticky;
    top: 1.5rem;
    display: grid;
    align-content: center;
    align-self: start;
    min-height: calc(100dvh - 2.5rem);
    margin: 0;
  }

  h1 { font-size: 2.6rem }
}

@media (prefers-reduced-motion: reduce) {
  * { transition: none !important; animation: none !important }
}
