.legs { display: grid; gap: 0.5rem }
.legs label { display: grid; gap: 1rem; grid-template-columns: 1fr 7rem; align-items: center; font-weight: normal }
.legs .input { padding-inline-end: 0.625rem }
.legs input { min-width: 0; text-align: end }
