.facts { overflow-wrap: anywhere; }
.facts p { margin: 0; }
.controls { display: grid; grid-template-columns: repeat(auto-fit, minmax(8rem, 1fr)); gap: 0.35rem; }
