// Where the telescopes stand in the tests whose answers were worked out by hand.

// Moon 4 has a notch and a companion, and turns 45° a night.
pub const moon_4_stations = [24, 8, -4, -38]

// On moon 250's first night, a bank from 13 km N to 21 km N stays open, one from 2 km N to 10 km S
// closes, and the shadow passes 2 km north.
pub const moon_250_stations = [16, 0, -14]
