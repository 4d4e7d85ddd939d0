# lookout
Draws the full-circle view from a fire lookout, and turns any pixel of it into a map position.
