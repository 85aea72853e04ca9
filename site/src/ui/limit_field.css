.limit { display: flex; gap: 0.6rem; align-items: center; justify-content: space-between; white-space: nowrap }
.limit .input { width: 6rem; padding-inline-end: 0.6rem }
.limit input { min-width: 0; text-align: end }
