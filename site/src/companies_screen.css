.paints { display: flex; flex-wrap: wrap; gap: 0.5rem }
.paints label {
  display: flex;
  align-items: center;
  justify-content: center;
  width: 2.75rem;
  height: 2.5rem;
  margin: 0;
  border-radius: 0.5rem;
}
.paints input { margin: 0 }
