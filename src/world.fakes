pub fn with_city(take world: World, take other: City) -> World { World { ..world, city: other } }

pub fn with_atlas(take world: World, take other: Atlas) -> World { World { ..world, atlas: other } }
