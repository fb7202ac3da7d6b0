.meal header { display: flex; flex-wrap: wrap; align-items: baseline; gap: 0 0.8rem; }
.meal h2 { font-size: 1.7rem; }

ol {
  display: grid;
  grid-template-columns: repeat(6, minmax(0, 1fr));
  gap: 0.6rem;
  margin: 0.6rem -0.5rem 0;
  padding: 0;
  list-style: none;
}

li { margin: 0; }

a {
  display: grid;
  gap: 0.3rem;
  padding: 0.5rem;
  border-radius: var(--radius);
  color: inherit;
  font-size: 0.9rem;
  line-height: 1.25;
  text-decoration: none;
}

a:hover { background: var(--well); }
.score { display: flex; flex-wrap: wrap; align-items: center; gap: 0 0.5rem; }

.miniature { transition: rotate 0.2s; }
a:hover .miniature { rotate: -4deg; }

/* Dozens of cats all swishing their tails would keep the browser painting. */
.miniature :global(*) { animation: none !important; }

@media (max-width: 960px) { ol { grid-template-columns: repeat(3, minmax(0, 1fr)); } }
@media (max-width: 480px) { ol { grid-template-columns: repeat(2, minmax(0, 1fr)); } }
