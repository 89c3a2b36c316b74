.pin { position: absolute; translate: -50% -50%; white-space: nowrap; pointer-events: none; }
