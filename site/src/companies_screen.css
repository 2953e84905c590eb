.paints { display: flex; flex-wrap: wrap; gap: 0.5rem }
.paints label { display: grid; place-content: center; width: 2.75rem; height: 2.5rem; margin: 0; border-radius: 0.5rem }
.paints input { margin: 0 }
