.play { flex: none; min-width: 4.75rem }
