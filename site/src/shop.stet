// The state of the shop.
import ./kind
import ./wall { Wall }

pub var shelves = Frozen.of(Wall(wall.shop_seed))
pub live signs = kind.signs(@shelves)
