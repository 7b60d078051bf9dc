.names h2 { font: 700 1.7rem var(--font-heading); }
p { margin: 0; color: var(--faded); }
.pair { display: grid; grid-template-columns: repeat(2, minmax(0, 1fr)); gap: .8rem; }
label { color: var(--thread); }
input { color: var(--wool); font-size: 1rem; }
.refusal { color: var(--wrong); }

@variant large-font-phone { .pair { grid-template-columns: minmax(0, 1fr); } }
