.name-and-milepost { display: grid; grid-template-columns: 1fr 8rem; gap: 1rem }
