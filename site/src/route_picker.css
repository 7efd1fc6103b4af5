.picked { display: flex; flex: 1; gap: 0.5rem; align-items: center }
.picked button { margin-inline-start: auto }
