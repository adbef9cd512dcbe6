.others { display: flex; flex-wrap: wrap; gap: 0.25rem 1.25rem }
