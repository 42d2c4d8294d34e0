/* The box hangs outside the figure, so that it lines up with those that don't change. */
.differs {
  margin-inline: calc(-0.4rem - 1px); padding: 0.15rem 0.4rem; border: 1px solid; border-radius: var(--radius);
  font-weight: 700; white-space: nowrap; color: var(--primary-text);
}
