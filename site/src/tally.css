.tickets { display: flex; flex-wrap: wrap; align-items: center; gap: 0.5rem; margin: 0; padding: 0; list-style: none }

/* The mask cuts a notch out of each side. */
.ticket {
  display: grid;
  margin: 0;
  padding: 0.4rem 1rem;
  border-radius: 0.4rem;
  background: color-mix(in oklab, var(--primary) 15%, var(--card));
  color: var(--primary-text);
  line-height: 1.25;
  text-align: center;
  mask:
    radial-gradient(circle at 0 50%, transparent 5px, black 5.5px) left / 51% 100% no-repeat,
    radial-gradient(circle at 100% 50%, transparent 5px, black 5.5px) right / 51% 100% no-repeat;
}

.ticket small { color: inherit; font-size: 0.72rem }
.ticket.late { background: var(--late-tint); color: var(--late) }

/* The mask leaves a spine along the top, and teeth below it. */
.comb {
  height: 1.6rem;
  border-radius: 0.5rem 0.5rem 0 0;
  overflow: hidden;
  background: color-mix(in oklab, var(--primary) 18%, var(--card));
  mask:
    linear-gradient(black 0 0) top / 100% 0.5rem no-repeat,
    linear-gradient(90deg, black 25%, transparent 25% 75%, black 75%) 0 0 / 8px 100% round;
}

.comb > div { height: 100%; background: var(--primary-text); transition: width 0.4s }

.toward p {
  display: flex;
  flex-wrap: wrap;
  justify-content: space-between;
  gap: 0 1rem;
  margin-top: 0.4rem;
  color: var(--muted-foreground);
  font-size: 0.85rem;
}
