.back { display: flex; gap: 0.35rem; align-items: center; width: fit-content; font-size: 0.9rem; text-decoration: none }
