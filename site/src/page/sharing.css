form, .share { display: grid; gap: 0.5rem; width: 100%; max-width: none; margin: 0 }

.line { display: flex; flex-wrap: wrap; gap: 0.5rem }
.line input { flex: 1; width: 0 }
.share button { flex: 1 }
.others { display: flex; flex-wrap: wrap; gap: 0.25rem 1.25rem }

[role="alert"] { margin: 0; color: var(--alarm); font-size: 0.85rem }

code {
  max-height: 5.5rem;
  overflow-y: auto;
  padding: 0.55rem 0.75rem;
  border: 1px dashed rgb(255 255 255 / 0.25);
  border-radius: 0.5rem;
  background: none;
  font-size: 0.82rem;
  word-break: break-all;
  user-select: all;
}
