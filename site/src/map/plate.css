figure { margin: 0; break-inside: avoid; }
