# The Backward Cattle

A hidden pursuit for the terminal. Hermes can make hoofprints point the wrong way, and Apollo reasons over every route that the tracks still allow.
