.facts { overflow-wrap: anywhere; }
.facts p { margin: 0; }

@media (width >= 66rem) {
  .back { display: none; }
}
