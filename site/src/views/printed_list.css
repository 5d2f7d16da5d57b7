.printed-list { display: none; }
article { margin-bottom: 1rem; break-inside: avoid; }
h2 { min-width: 0; overflow-wrap: anywhere; }
.stopped { padding: 0.6rem 1.25rem; border: 2px dashed; border-radius: 12px; }
p { margin: 0.25rem 0 0; }
.total { font-weight: 700; }

@media print { .printed-list { display: block; } }
