.tools { display: flex; flex-wrap: wrap; gap: 0.4rem; }
.tools button { flex: auto; }
