.journey { display: flex; gap: 0.75rem; padding: 0 0 0.5rem; list-style: none; color: var(--muted-foreground) }
.journey li { display: flex; align-items: center; gap: 0.5rem; margin: 0 }
.journey li:not(:last-child) { flex: auto }
.journey li:not(:last-child)::after { content: ""; flex: 1; border-top: 2px dotted var(--input) }
.journey li.done:not(:last-child)::after { border-top: 2px solid var(--primary) }
.journey [aria-current] { color: var(--foreground); font-weight: 600 }
.stop {
  display: grid;
  flex: none;
  place-items: center;
  width: 1.75rem;
  height: 1.75rem;
  border: 2px solid var(--border);
  border-radius: 50%;
  font-size: 0.8rem;
}
[aria-current] .stop { border-color: var(--primary); color: var(--primary-text) }
.done .stop { border-color: var(--primary); background: var(--primary); color: var(--primary-foreground) }

@media (max-width: 40rem) {
  .journey { display: grid; grid-template-columns: repeat(3, 1fr); font-size: 0.8rem; text-align: center }
  .journey li { flex-direction: column }
  .journey li:not(:last-child)::after { display: none }
}

.history { max-width: 46rem; padding: 0; list-style: none }
.history li { position: relative; margin: 0 0 0 0.3rem; padding: 0 0 1.25rem 1.25rem; border-left: 2px solid var(--border) }
.history li:last-child { border-color: transparent }
.history li::before {
  content: "";
  position: absolute;
  inset: 0.4rem auto auto calc(-0.35rem - 1px);
  width: 0.7rem;
  height: 0.7rem;
  border-radius: 50%;
  background: var(--dot, var(--input));
}
.deed-approved, .deed-used_next { --dot: var(--success) }
.deed-returned, .deed-withdrew, .deed-reworded { --dot: var(--destructive) }
.history p { color: var(--muted-foreground); white-space: pre-wrap }
