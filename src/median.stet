// Medians. They never average two values, so each is a value that was really read.

// The place of the middle one of this many items, or of the first of the two middle ones.
pub fn lower_middle(count: Size) -> Int { (count - 1) / 2 }

pub fn lower_median<T: Plain>(sorted: [T]) -> T? { sorted.get(lower_middle(sorted.size)) }

pub fn upper_median<T: Plain>(sorted: [T]) -> T? { sorted.get(sorted.size / 2) }

// The lower median of numbers that are in any order.
pub fn median_of(take values: List<F64>) -> F64? {
  values.sort_by(value => value)
  lower_median(values)
}
