.drawer {
  display: flex;
  flex-direction: column;
  gap: 0.5rem;
  padding: 1rem;
  border-radius: 1rem;
  background: linear-gradient(#333b38, #252b29);
  box-shadow: inset 0 1px 0 #fff3, inset 0 -5px 0 #0005, 0 10px 24px -10px #0008;
  color: #f2f4f1;
}

/* The float's box always has room for four digits. */
.display {
  display: grid;
  grid-template-columns: minmax(4.75rem, 1fr) 1fr 1fr;
  gap: 0.9rem;
  padding: 0.6rem 0.8rem;
  border-radius: 0.6rem;
  background: #0a1511;
  box-shadow: inset 0 2px 8px #000, 0 1px 0 #fff2;
}

.display label { gap: 0; color: #9db8ac; font-size: 0.75rem; font-weight: 400; white-space: nowrap }

.display :is(input, output) {
  height: 2.4rem;
  color: #7df0b9;
  font: 700 1.9rem / 2.4rem var(--font-till);
  text-shadow: 0 0 12px color-mix(in srgb, currentColor 50%, transparent);
}

.display output.ringing { color: #ff9c6b }

.display input {
  width: 100%;
  padding: 0;
  border: 0;
  border-bottom: 1px dashed #7df0b988;
  border-radius: 0;
  background: none;
  box-shadow: none;
}

h2 {
  display: flex;
  justify-content: space-between;
  margin: 0.3rem 0.2rem 0;
  color: #b4beb9;
  font: 700 0.72rem var(--font-sans);
  letter-spacing: 0.08em;
  text-transform: uppercase;
}

.tray { flex: 1; display: grid; grid-template-columns: repeat(5, minmax(0, 1fr)); gap: 0.45rem }
.keys { display: grid; grid-template-columns: repeat(3, minmax(0, 1fr)); gap: 0.45rem }

.keys button {
  padding-inline: 0.2rem;
  background: #4a5450;
  box-shadow: inset 0 1px 0 #fff2, 0 2px 0 #0008;
  line-height: 1.1;
  white-space: normal;
}

/* The words share the button's row, so that they're in view whenever it is. */
.actions { grid-column: 1 / -1; display: grid; grid-template-columns: 1fr 2fr auto; gap: inherit }
.actions small { align-self: center; color: #b4beb9; font-size: 0.8rem; line-height: 1.15 }
.actions strong { display: block; color: #f2f4f1; white-space: nowrap }

.keys .improve { background: var(--yellow); color: #1d1a14; font-weight: 700 }
.keys button:enabled:hover { filter: brightness(1.15) }

.hint { margin: 0 0.2rem; color: #b4beb9; font-size: 0.8rem }
.hint .spinner { width: 1em; height: 1em; margin-right: 0.4em; vertical-align: -0.15em }

/* If the drawer grew with the panel beside it, a slider could move under the pointer. */
@media (width > 66rem) {
  .drawer { max-height: 46rem }
}

@media (max-width: 40rem) {
  /* The counts stay in sight while the lower sliders are moved. */
  .display { position: sticky; top: 0.25rem; z-index: 1 }
}

/* The sliders lie flat here, in compartment.css. */
@media (max-width: 40rem), (max-height: 30rem) and (pointer: coarse) {
  .tray { grid-template-columns: minmax(0, 1fr) }
}
