.toolbar { display: flex; flex-wrap: wrap; gap: 0.75rem; justify-content: space-between }
