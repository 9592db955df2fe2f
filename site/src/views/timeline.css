.axis { display: flex; }

.axis span {
  flex: 1;
  padding-left: 0.35rem;
  border-left: 1px solid var(--border);
  white-space: nowrap;
  overflow: hidden;
}

.timeline {
  position: relative;
  isolation: isolate;
  display: grid;
  align-content: center;
  gap: 2px;
  height: 100%;
  min-height: 2rem;
  padding-block: 0.55rem;
  background-image: linear-gradient(to right, var(--border) 1px, transparent 1px);
}

.busy { position: absolute; inset-block: 0; background: color-mix(in srgb, var(--foreground) 22%, transparent); }

.lane {
  position: relative;
  z-index: 1;
  height: 1.2rem;
  font-size: 0.78rem;
  font-weight: 600;
  line-height: 1.2rem;
}

.away {
  padding-left: 0.4rem;
  color: var(--muted-foreground);
  background: repeating-linear-gradient(-45deg, var(--muted) 0 5px, transparent 5px 10px);
}

.free {
  position: absolute;
  padding-inline: 0.3rem;
  border-radius: 0.3rem;
  background: var(--tint);
  white-space: nowrap;
  overflow: hidden;
  text-overflow: ellipsis;
}

.booked .free { outline: 2px solid var(--foreground); outline-offset: -1px; }

.band {
  position: absolute;
  inset-block: 0.15rem;
  min-width: 4px;
  border-radius: 0.3rem;
  background: var(--primary-text);
}

@media (forced-colors: active) {
  .free, .band { outline: 1px solid; }
  .busy { forced-color-adjust: none; background: GrayText; opacity: 0.4; }
}
