li { flex-wrap: nowrap; align-items: start }
li p { margin-top: 0.25rem; font-size: 0.875rem; white-space: pre-line }
.number { max-width: 40%; white-space: normal; text-align: end; flex: none }
