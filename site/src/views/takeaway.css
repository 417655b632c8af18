.takeaway { display: flex; flex-wrap: wrap; gap: 0.75rem 2.5rem }
