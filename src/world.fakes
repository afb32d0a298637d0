pub fn with_city(take world: World, take other: City) -> World { World { ..world, city: other } }
