.pinch-notice {
  position: fixed;
  inset: 0 0 auto;
  margin: 0;
  padding: 0.75rem 1.25rem;
  transform-origin: 0 0;
  border-bottom: 1px solid;
  background: var(--night);
  color: var(--alarm);
  font-size: 1.05rem;
  font-weight: 600;
}
