.neighbors a { display: flex; gap: 0.2rem; align-items: center; font-weight: 700; text-decoration: none }
