[role="alert"] {
  position: absolute;
  top: 35%;
  left: 50%;
  width: max-content;
  max-width: 80%;
  margin: 0;
  padding: 0.5rem 1.1rem;
  translate: -50%;
  border-radius: 0.9rem;
  background: var(--glass);
  color: var(--alarm);
  font-weight: 600;
  text-align: center;
}
