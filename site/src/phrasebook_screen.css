.banner {
  display: grid;
  grid-template-columns: 1fr 24rem;
  align-items: end;
  overflow: hidden;
  border-radius: calc(var(--radius) * 2);
  background: var(--sand);
}
.banner hgroup { align-self: center; padding: 2rem 0 2rem 2rem }
.banner h1 { font-size: clamp(1.4rem, 3.5vw, 2.25rem); line-height: 1.15; text-wrap: balance }
.banner p { max-width: 34rem; margin-top: 0.75rem; color: var(--on-sand) }
.banner img { display: block; width: 100% }

.toolbar { display: flex; flex-wrap: wrap; align-items: center; justify-content: space-between; gap: 1rem }
.finder { display: flex; flex: 0 1 24rem; gap: 0.5rem }
.finder input { flex: 1; min-width: 0 }
.chapters { display: grid; gap: 2rem }
.notices { padding: 1.25rem; border: 2px solid var(--primary); border-radius: var(--radius); background: var(--card) }
.notices h2 { display: flex; align-items: center; gap: 0.5rem; margin: 0 }
.notices ul { display: grid; gap: 0.75rem; margin: 0; padding: 0; list-style: none }
.notices li { display: flex; flex-wrap: wrap; align-items: baseline; gap: 0.25rem 0.75rem; margin: 0; break-inside: avoid }
.notices :is(h3, p) { margin: 0 }
.notices .note { flex-basis: 100%; max-width: none }
.notices h3 { font-size: 1.15rem }
.entries { display: grid; grid-template-columns: repeat(auto-fill, minmax(min(24rem, 100%), 1fr)); gap: 1rem }
.entry { display: flex; flex-direction: column; align-items: stretch; gap: 0.75rem; break-inside: avoid }
.term { display: flex; align-items: center; justify-content: space-between; gap: 1rem }
.term h3 { font-size: 1.15rem; color: var(--primary-text) }
.term button { flex: none }
.english { margin-top: auto }
.english small { display: flex; align-items: center; gap: 0.5rem }
.english p { white-space: pre-wrap }
.enlarged { width: 56rem }
.passage.large { margin-top: 1rem; font-size: clamp(1.75rem, 4vw, 2.75rem); line-height: 1.45 }
.on-paper { display: none }

@media (max-width: 52rem) {
  .banner { grid-template-columns: 1fr }
  .banner hgroup { padding: 1.25rem 1.25rem 0 }
  .banner p { font-size: 0.9rem }
  .banner img { width: 10rem; margin-top: -1rem; justify-self: end }
  .finder { flex-grow: 1 }
}

/* The English stays off paper, since a printout can't hide it again when a check opens. */
@media print {
  .banner img, .banner p, .toolbar, .english, .term button { display: none }
  .banner { display: block; background: none }
  .banner hgroup { padding: 0 }
  .on-paper { display: block }
}
