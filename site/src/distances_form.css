.legs { display: grid; gap: 0.5rem }
.legs label { display: flex; gap: 1rem; align-items: center; justify-content: space-between }
.legs .input { flex: 0 0 7rem; padding-inline-end: 0.625rem }
.legs input { min-width: 0; text-align: end }
