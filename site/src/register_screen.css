.register { max-width: 56rem; margin-inline: auto; padding: 1rem 1.25rem 4rem }
header { margin-block: 2.5rem 1rem; padding-bottom: 1.5rem; border-bottom: 4px double var(--input); text-align: center }
h1 { font-size: 2.5rem; font-weight: 400; letter-spacing: .02em }
header p { max-width: none; margin: .5rem 0 0; font: italic 1.1rem var(--font-heading); color: var(--muted-foreground) }
b, .keeper { font: 400 1.15rem var(--font-heading) }
div { padding-block: .35rem }
small { display: block; color: var(--muted-foreground) }
