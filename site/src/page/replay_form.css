form { display: grid; gap: 0.5rem; width: 100%; max-width: none; margin: 0 }

.line { display: flex; flex-wrap: wrap; gap: 0.5rem }
.line input { flex: 1; width: 0 }

[role="alert"] { margin: 0; color: var(--alarm); font-size: 0.85rem }
