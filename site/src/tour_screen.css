.schedule { max-width: none; --gap: 0.375rem 1rem; margin-top: 0.5rem }
.schedule > span { display: inline-flex; gap: 0.375rem; align-items: center }
.note { max-width: none; white-space: pre-line }
.decisions:empty { display: none }
