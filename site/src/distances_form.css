.legs { display: grid; gap: 0.5rem }
.legs label { grid-template-columns: 1fr 7rem; align-items: center; font-weight: normal }
.legs input { min-width: 0; text-align: end }
