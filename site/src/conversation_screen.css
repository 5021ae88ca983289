.back { display: flex; gap: 0.35rem; align-items: center; width: fit-content; font-size: 0.9rem; text-decoration: none }
.subject { margin: 0; font-size: 1.7rem; font-weight: 900; line-height: 1.15 }
