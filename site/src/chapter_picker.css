.picker { display: grid; gap: 0.4rem }
.name { font-weight: 500 }
