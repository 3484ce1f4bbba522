fn at(latitude: Latitude, longitude: Longitude) -> Place { Place { latitude, longitude } }

expect distance(at(1, -2), at(4, 2)) == 5
expect distance(at(-90_000_000, -180_000_000), at(90_000_000, 180_000_000)) == 402_492_235
expect detour(at(0, 0), at(3, 4), at(6, 0)) == 4
expect detour(at(0, 0), at(3, 4), none) == 5
