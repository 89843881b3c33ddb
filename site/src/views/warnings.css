.waiting { display: flex; flex-wrap: wrap; align-items: center; gap: 0.5rem; }
.waiting p { flex: 1 1 16rem; margin: 0; }
