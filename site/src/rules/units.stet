// Every measure is an exact decimal, with enough places that no product or sum has to be rounded.

// A length to the centimeter, as it's read from a tape or a wading rod.
pub type Meters = Decimal(2)

// A length to the millimeter, which can hold half of any length in Meters.
pub type FineMeters = Decimal(3)

// In meters a second. It's negative where the water runs upstream.
pub type Speed = Decimal(3)

// In square meters. It has the places of a FineMeters times a Meters.
pub type Area = Decimal(5)

// In cubic meters a second. It has the places of an Area times a Speed.
pub type Flow = Decimal(8)

// These limits leave room for any river that a current meter is lowered into.
pub type Tape = Meters where 0 <= it <= 5000, "must be from 0 to 5000 m"
pub type Depth = Meters where 0 <= it <= 100, "must be from 0 to 100 m"

// No meter and count can give more than this, which keeps a strip's flow from overflowing.
pub type WaterSpeed = Speed where -101 <= it <= 101

// What the staff gauge reads. Some gauges count from sea level, and some go below their zero.
pub type Level = FineMeters where -500 <= it <= 9000, "must be from -500 to 9000 m"
