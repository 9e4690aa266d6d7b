# ropesway

A package that sways a tall building's elevator ropes for every car position, and decides where cars may wait or must slow down.
