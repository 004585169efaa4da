/* The field is a finger's height, and a phone zooms in on any smaller text. */
.field { position: relative; display: inline-block; width: 6.5rem; font-size: max(1rem, 16px); }
.field :global(input) { width: 100%; min-height: 44px; margin: 0; padding-inline: 0.6rem; font: inherit; text-align: end; }
.field :global(input:not(:focus)) { color: transparent; forced-color-adjust: none; }
.figure { position: absolute; inset: 0 calc(0.6rem + 1px); align-content: center; text-align: end; pointer-events: none; }
.field:focus-within .figure { opacity: 0; }

.revised .field { font-weight: 700; }
.revised .field :global(input) { background: var(--selected); }

p, .refusal { margin: 0.15rem 0 0; font-size: 0.82rem; white-space: normal; }
.original { color: var(--muted-foreground); }
