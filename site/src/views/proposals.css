.proposals { margin: 0; padding: 0; list-style: none; display: grid; gap: 8px; }

li {
  display: flex;
  align-items: center;
  gap: 10px;
  padding-top: 8px;
  border-top: 1px solid var(--border);
}

li div { display: grid; flex: 1; overflow-wrap: anywhere; }

.proposed {
  fill: none;
  stroke: #00b377;
  stroke-width: 2;
  stroke-dasharray: 6 3;
  vector-effect: non-scaling-stroke;
}
