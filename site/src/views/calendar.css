.calendar {
  display: grid;
  grid-template-columns: minmax(0, 1fr) 22rem;
  align-items: start;
  gap: 1.25rem;
}

@media (width < 66rem) {
  .calendar { grid-template-columns: minmax(0, 1fr); }
}
