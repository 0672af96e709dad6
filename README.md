# glaze-tiles

Chooses a small, varied set of glaze blends to fire as test tiles.
