button { flex: none; }
