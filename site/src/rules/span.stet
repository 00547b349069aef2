// A run of whole numbers that includes both of its ends.
pub data Span { low: Int, high: Int }

pub fn span(low: Int, high: Int) -> Span { Span { low, high } }

pub fn Span.has(self, value: Int) -> Bool { @low <= value <= @high }

pub fn Span.middle(self) -> Int { (@low + @high) / 2 }

pub fn Span.nearest(self, value: Int) -> Int { max(@low, min(value, @high)) }

expect span(3, 5).has(3) and span(3, 5).has(5) and not span(3, 5).has(6)
expect [1, 4, 9].map(n => span(3, 5).nearest(n)) == [3, 4, 5]
