.lane {
  display: grid;
  grid-template-columns: min(170px, 32%) minmax(0, 1fr);
  min-height: 22px;
  padding-right: 16px;
}

/* A long name wraps, since its end may be all that tells it from another. */
.name {
  display: flex;
  align-items: center;
  gap: 6px;
  padding: 2px 8px 2px 12px;
  line-height: 1.2;
  overflow-wrap: anywhere;
}

.track { position: relative; cursor: col-resize; touch-action: pan-y; }

.bar {
  position: absolute;
  inset-block: calc(50% - 6px);
  min-width: 2px;
  border-radius: 3px;
  pointer-events: none;
}

.playhead {
  position: absolute;
  inset-block: 0;
  width: 1px;
  background: #fff;
  pointer-events: none;
}

.diamond {
  position: absolute;
  top: 50%;
  width: 9px;
  height: 9px;
  cursor: grab;
  border-radius: 1px;
  background: var(--diamond, #e4e8ff);
  box-shadow: 0 0 0 1px var(--sunken);
  translate: -50% -50%;
  rotate: 45deg;
}

.diamond:hover { scale: 1.3; }
