.intervals { display: flex; flex-wrap: wrap; gap: 0.35rem; margin: 0; padding: 0; list-style: none; }
.intervals li { margin: 0; padding: 0.2rem 0.7rem; border-radius: 1rem; background: var(--cream); }
.aside { margin: -0.3rem 0 0; color: var(--syrup-muted); }
