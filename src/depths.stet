// Depths down a hole. They're exact to the centimeter, so lengths add up with no rounding.
import json { Json }
import sql { Row }

pub type Meters = Decimal(2)

// The deepest hole ever drilled is a little over 12 km.
pub const max_depth: Meters = 20_000

pub type Depth = Meters where 0 <= it <= max_depth

// The rock from `top` down to `bottom`. The centimeter that begins at `bottom` isn't part of it.
pub data Span { top: Depth, bottom: Depth } where top < bottom, "top must be less than bottom"
pub Span is Json
pub Span is Row

pub const whole_hole = Span { top: 0, bottom: max_depth }

pub fn Span.length(self) -> Meters { @bottom - @top }
pub fn Span.contains(self, other: Span) -> Bool { @top <= other.top and other.bottom <= @bottom }
pub fn Span.overlaps(self, other: Span) -> Bool { @top < other.bottom and other.top < @bottom }
