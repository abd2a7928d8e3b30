.role-grid { max-height: max(24rem, 100dvh - 11rem) }
.role-grid :global(td) { height: auto; padding: 0.4rem 0.25rem; text-align: center }
.role-grid :global(td:first-child) { padding-inline: 0.75rem; text-align: start; white-space: nowrap }
th { vertical-align: bottom }
th.role { padding: 0.6rem 0; text-align: center }

/* Fourteen headings only fit if they're turned on their sides. */
th.role span { display: inline-block; writing-mode: vertical-rl; rotate: 180deg; white-space: nowrap }
input { margin: 0; vertical-align: middle }
