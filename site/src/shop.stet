// The state of the shop.
import ./wall { Wall }

// Every visitor gets the same wall, so that its geography can be learned.
const wall_seed = 1

pub var shelves = Frozen.of(Wall(wall_seed))
