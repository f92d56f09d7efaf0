.welcome { justify-items: center; gap: 1.25rem; padding-block: 4rem; }
.herd { font-size: 3rem; }
ol { display: grid; gap: 0.5rem; margin: 0; font-size: 1rem; }
