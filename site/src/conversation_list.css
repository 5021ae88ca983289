.toolbar > input { flex: 1 1 8rem; width: 0 }
