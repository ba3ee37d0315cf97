// The bytes from `start` up to, but not including, `end`.
pub data Span { start: Size, end: Size } where start <= end

pub fn Span.has(self, offset: Int) -> Bool { @start <= offset < @end }
