/* These two take up no room, so showing the sign can't be what makes the panel scroll. */
#end { order: 2; margin-top: calc(-1 * var(--panel-gap)) }

.more {
  order: 2;
  position: sticky;
  bottom: 0.25rem;
  align-self: center;
  height: 1.75rem;
  min-height: 0;
  margin-top: calc(-1.75rem - var(--panel-gap));
  padding-block: 0;
  border: 1px solid var(--mist);
  border-radius: 1rem;
  background: var(--night);
}
