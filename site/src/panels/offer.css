header { display: flex; align-items: center; justify-content: space-between; gap: 0.5rem; }
header button { flex: none; }
