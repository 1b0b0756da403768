{"id":"m0668a13e0934b0867f9494acc6cb351a","name":"bo","role":"crew","code":"3ff55f18e10a3e7d57911c0a4f424c0e"}
