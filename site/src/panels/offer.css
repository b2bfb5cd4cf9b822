header { display: flex; align-items: center; justify-content: space-between; gap: 0.5rem; }
header button { flex: none; }

.package { position: relative; margin-top: -0.6rem; }
.buttons { display: flex; flex-wrap: wrap; gap: 0.25rem; margin-block: 0.5rem; }
.buttons button { padding-inline: 0.45rem; }
.buttons .primary { margin-inline-start: auto; }
