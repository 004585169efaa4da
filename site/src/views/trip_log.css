/* There are thirteen columns, so they're set closer together than usual. */
section :global(:is(th, td):not(:first-child, :last-child)) { padding-inline: 0.4rem; }
