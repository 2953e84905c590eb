.party-mark {
  display: inline-grid;
  flex: none;
  place-items: center;
  width: 2rem;
  height: 1.7rem;
  border-radius: 0.4rem;
  color: #1f1d1a;
  font-size: 0.75rem;
  font-weight: 700;
  text-transform: uppercase;
  print-color-adjust: exact;
}
