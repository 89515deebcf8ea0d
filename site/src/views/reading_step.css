form { display: grid; gap: 1rem; max-width: none; }
fieldset { min-width: 0; margin: 0; padding: 0; border: 0; }
legend { margin-bottom: 0.4rem; padding: 0; font-size: inherit; font-weight: 500; }

.feels {
  display: grid;
  grid-template-columns: repeat(5, minmax(0, 1fr));
  gap: 0.3rem;
}

.feels label {
  position: relative;
  display: flex;
  flex-direction: column;
  align-items: center;
  justify-content: start;
  gap: 0.3rem;
  padding: 0.25rem 0.15rem 0.4rem;
  border: 2px solid transparent;
  border-radius: 10px;
  font-size: 0.74rem;
  line-height: 1.2;
  text-align: center;
  cursor: pointer;
}

.feels svg { width: 92%; height: auto; border-radius: 6px; background: #151c36; }
.feels label:hover { background: var(--muted); }
.feels label:has(:checked) { border-color: var(--primary); background: var(--muted); }
.feels label:has(:focus-visible) { outline: 2px solid var(--ring); outline-offset: 1px; }

/* The radio button covers its tile, unseen. */
.feels input { position: absolute; inset: 0; width: 100%; height: 100%; margin: 0; opacity: 0; cursor: inherit; }

.pipes { display: grid; grid-template-columns: 1fr 1fr; gap: 0.75rem; }
.pipes input { width: 100%; min-width: 0; font-size: 1.1rem; }
