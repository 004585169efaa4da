section { container-type: inline-size; }
.picks, .ranges { display: grid; gap: 1rem 1.25rem; }

@container (width > 28rem) {
  .picks { grid-template-columns: 7fr minmax(9.5rem, 3fr); }
  .ranges { grid-template-columns: 7fr 5fr; }
}
