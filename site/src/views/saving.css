.alert { display: flex; flex-wrap: wrap; gap: 0.5rem; align-items: center; margin: 0; }
.alert > * { margin: 0; }
.alert > p { flex: 1 1 16rem; }

@media print { .alert { display: none; } }
