.stats > div { padding-top: 0; border: 0; }
