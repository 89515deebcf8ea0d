/* It's always night outside the house, whatever the page's colors. */
.night {
  container-type: inline-size;
  margin: 0;
  border-radius: var(--panel-radius);
  overflow: hidden;
  color: #eef1fa;
  background:
    radial-gradient(1.5px 1.5px at 31% 5%, #fffc 60%, transparent),
    radial-gradient(1px 1px at 47% 9%, #fff9 60%, transparent),
    radial-gradient(1.5px 1.5px at 66% 4%, #fffa 60%, transparent),
    radial-gradient(1px 1px at 5% 11%, #fff9 60%, transparent),
    radial-gradient(1.5px 1.5px at 96% 13%, #fffa 60%, transparent),
    radial-gradient(14px at 86% 26px, #f3f0dc 94%, transparent),
    linear-gradient(#0b1026, #23305a);
}

.scroller {
  overflow-x: auto;
  padding: 1.25rem 2.5cqw 0;
}

.house {
  --scene: clamp(66px, 64cqw / (var(--columns) + 0.4), 150px);
  --wall: #46527a;
  min-width: min-content;
}

.roof {
  display: block;
  width: 100%;
  height: clamp(44px, 11cqw, 84px);
}

.chimney { fill: #54404a; }
.slates { fill: var(--wall); }
.snow { fill: #dde6f7; }

.storey {
  display: flex;
  gap: 0;
  margin-inline: 2cqw;
  border-inline: 5px solid var(--wall);
}

.room,
.riser {
  position: relative;
  display: flex;
  flex-direction: column;
  justify-content: space-between;
  overflow: hidden;
  background: #151c36;
}

.riser {
  flex: none;
  justify-content: end;
  width: calc(var(--scene) * 52 / 108);
}

.room {
  flex: 1 0 calc(var(--scene) * 1.14);
  width: calc(var(--scene) * 1.14);
  min-height: var(--scene);
  transition: background-color 0.9s;
}

.room.bare {
  align-items: center;
  justify-content: center;
  border-bottom: calc(var(--scene) * 30 / 108) solid #2a3354;
  color: #a5aecb;
  font-size: 0.85rem;
}

.room.is-read { background: #1b3260; }

/* The warmth that a radiator gives its room. */
.room::before {
  content: "";
  position: absolute;
  inset: 0;
  background: radial-gradient(ellipse 85% 80% at 50% 58%, #8f4426, #52283a 70%, #3a2038);
  opacity: var(--glow, 0%);
  transition: opacity 0.9s;
}

.cover {
  position: absolute;
  inset: 0;
  width: 100%;
  height: 100%;
  border-radius: 0;
  background: none;
  outline-offset: -4px;
}

.cover:hover { background: #ffffff12; }

.room.current::after {
  content: "";
  position: absolute;
  inset: 3px 3px calc(var(--scene) * 30 / 108 + 3px) 5px;
  border: 2px solid #fff;
  border-radius: 8px;
  pointer-events: none;
}

.caption::before {
  content: "";
  position: absolute;
  inset: 0 auto auto 0;
  width: 2px;
  height: 100vh;
  background: var(--wall);
}

.caption {
  position: relative;
  display: grid;
  justify-items: center;
  padding: 0.7em 0.6em 0;
  font-size: clamp(10.5px, var(--scene) / 8.6, 15px);
  line-height: 1.3;
  text-align: center;
  overflow-wrap: anywhere;
}

.figures { font-variant-numeric: tabular-nums; opacity: 0.88; }
.unread { opacity: 0.65; }

.flag {
  position: absolute;
  z-index: 1;
  top: calc(100% + var(--scene) * 0.6);
  padding: 0.1em 0.6em;
  border-radius: 1em;
  color: #151c36;
  background: #fff;
  box-shadow: 0 1px 6px #0008;
  font-weight: 700;
  white-space: nowrap;
  pointer-events: none;
}

.scene {
  position: relative;
  display: block;
  flex: none;
  width: 100%;
  height: var(--scene);
  overflow: visible;
}

.void { fill: #2a3354; }
.flow-pipe { stroke: #e8704a; }
.back { stroke: #5f8fd6; }
.main, .tail, .water { fill: none; stroke-linejoin: round; }
.main { stroke-linecap: round; transition: stroke-width 0.7s; }
.tail { stroke-width: 2.6; }
.head { fill: #dfe4f0; }
.lockshield { fill: #e3b552; }
.spindle { stroke: #e3b552; stroke-width: 2.2; }
.boiler { fill: #dfe4f0; }
.window { fill: #151c36; }
.flame { fill: #ffa53d; }

.water {
  stroke: #fffa;
  stroke-width: 1.6;
  stroke-linecap: round;
  stroke-dasharray: 1 13;
}

/* The water stops running after a while, to spare the battery of a phone that's left on the page. */
@media (prefers-reduced-motion: no-preference) {
  .water { animation: run 0.9s linear 40; }
  .back .water { animation-direction: reverse; }
}

@keyframes run {
  to { stroke-dashoffset: -14; }
}

figcaption {
  display: flex;
  flex-wrap: wrap;
  justify-content: space-between;
  gap: 0 1rem;
  margin: 0;
  padding: 0.55rem 4.5cqw;
  color: #2a3354;
  background: #dde6f7;
  font-size: 0.78rem;
}

.scale { display: flex; align-items: center; gap: 0.4rem; }

.colors {
  width: clamp(3.5rem, 18cqw, 8rem);
  height: 0.5rem;
  border-radius: 1rem;
  background: linear-gradient(90deg, #6eafeb, #696edc, #a54bb4, #e84b5a, #fc912d, #ffda6e);
}
