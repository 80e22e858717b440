// The spiral on which a head's holes and colonies lie, and the seabed's samples of the grass.

// Turning by this much each time spreads things evenly round a center.
pub const golden_angle: F32 = 2.39996
