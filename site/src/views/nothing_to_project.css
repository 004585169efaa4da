.empty { flex: 1; justify-content: center; align-content: center; }
