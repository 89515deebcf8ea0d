.notches {
  display: flex;
  gap: min(2px, 1.2%);
  width: var(--notches-width, 100%);
  height: var(--notches-height, 0.8rem);
  print-color-adjust: exact;
}

.notches i { flex: 1; border-radius: 2px; background: var(--border); }
.notches i:nth-child(4n):not(:last-child) { margin-right: min(3px, 2%); }
.notches .open { background: var(--brass); }

.notches .moving {
  background: repeating-linear-gradient(135deg, var(--primary) 0 2px, transparent 2px 5px);
  box-shadow: inset 0 0 0 1px var(--primary);
}

.dial { width: 100%; height: auto; }
.body { fill: var(--brass); stroke: #8a6420; stroke-width: 2; }
.spindle { fill: #5c4316; }
.mark { stroke: #fff; stroke-width: 3; stroke-linecap: round; }
.arrow { fill: none; stroke: var(--primary-text); stroke-width: 3.5; stroke-linecap: round; }
.tip { fill: var(--primary-text); }

@media (prefers-reduced-motion: no-preference) {
  .spindle { animation: turn 3.5s ease-in-out infinite; }
}

@keyframes turn {
  0%, 15% { rotate: 0deg; }
  75%, 100% { rotate: var(--turn); }
}

.share-bar {
  position: relative;
  display: block;
  min-width: 3rem;
  height: 0.6rem;
  border-radius: 2px;
  background: var(--border);
}

.share-bar i { display: block; height: 100%; border-radius: inherit; background: var(--fair); }
.short i { background: var(--short); }
.greedy i { background: var(--greedy); }

.share-bar::after {
  content: "";
  position: absolute;
  inset: -3px auto -3px 40%;
  border-left: 1.5px solid var(--foreground);
}
