.player { display: grid; grid-template-columns: minmax(0, 1fr); gap: 0.6rem; }
header { display: flex; flex-wrap: wrap; align-items: center; justify-content: space-between; gap: 0.5rem; }
audio { width: 100%; }
p { overflow-wrap: anywhere; }
.take { display: flex; flex-wrap: wrap; align-items: center; gap: 0.4rem 0.85rem; }
