@media (max-width: 30rem) {
  .row { --gap: 0.2rem }
}

@media print {
  .row { display: none }
}
