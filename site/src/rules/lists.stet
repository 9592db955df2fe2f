// The items of one list, and then those of the other that it lacks.
pub fn joined<T: Equal + Copy>(one: [T], other: [T]) -> List<T> {
  claim every item: T { result.has(item) == (one.has(item) or other.has(item)) }

  one + other.filter(it => not one.has(it))
}
