.alert { display: flex; align-items: center; gap: 12px; margin: 0 }
p { flex: 1; margin: 0 }
