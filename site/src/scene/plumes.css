canvas { position: absolute; bottom: 0; left: 0; max-width: none; }
