/* The button shares the switch's row, since a phone has no height to spare for another. */
.extras { display: flex; align-items: center; justify-content: space-between; gap: 0.5rem; }
.extras label { align-items: center; line-height: 1.1; }
.extras button { flex: none; min-height: 2rem; height: auto; padding: 0 0.5rem; font-size: 0.8rem; }
