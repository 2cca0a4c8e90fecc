/* Whatever it lies over can still be used. */
:global(.reason) { pointer-events: none }

.refusal {
  display: block;
  padding: 0.3rem 0.6rem;
  border-radius: 0.4rem;
  background: var(--yellow);
  box-shadow: 0 2px 8px #000a;
  color: #1d1a14;
  font-size: 0.8rem;
  font-weight: 700;
}

/* It leaves the locks in sight, since they're often what's to blame. */
@media (max-width: 40rem) {
  .refusal { max-width: 14rem }
}
