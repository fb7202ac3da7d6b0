.home { display: grid; gap: 2.5rem; max-width: 72rem; margin-inline: auto; padding: 0.5rem 1rem 4rem; }

.hero { display: grid; grid-template-columns: 1fr minmax(0, 27rem); align-items: center; gap: 1.5rem 4rem; }
.pitch { display: grid; gap: 1rem; font-size: clamp(1rem, 2vw, 1.2rem); }
.pitch h1 { font-size: clamp(2.3rem, 6.5vw, 4.6rem); line-height: 1; }

.invitation { display: flex; flex-wrap: wrap; align-items: center; gap: 1rem; margin-top: 0.4rem; }
.invitation .button { min-height: 3.4rem; padding-inline: 1.6rem; font-size: 1.1rem; }
.invitation .primary { min-width: 9rem; }

.afters { display: grid; justify-items: center; gap: 0.8rem; padding: 2rem 1rem; border-radius: 1.3rem; background: var(--well); text-align: center; }
.afters h2 { font-size: 1.7rem; }

@media (max-width: 760px) {
  .hero { grid-template-columns: minmax(0, 1fr); }
}
