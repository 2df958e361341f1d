h3 { margin: 1rem 0 0.2rem; font-size: 1.1rem; }
