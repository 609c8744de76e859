.timepiece { display: flex; gap: .6rem; align-items: center; margin-top: auto }
.timepiece button { flex: none }

.time {
  flex: 0 0 3.9rem;
  font-variant-numeric: tabular-nums;
  text-align: right;
  white-space: nowrap;
}

/* Beside the buttons, the slider would be no longer than its thumb. */
@media (width < 20em) {
  .timepiece { flex-wrap: wrap; justify-content: space-between }
  .timepiece input { order: -1 }
}
