svg {
  display: block;
  width: 100%;
  background: var(--paper);
  font-family: var(--font-heading);
  user-select: none;
}
