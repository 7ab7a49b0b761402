// Keeps a list's items out of each other's cache lines, for when each core changes one of its own.
// Cores that write to the same line slow each other down several times over.
pub type Padded<T> { pub item: T, padding: [u8; 128] = [0; 128] }

pub fn padded_list<T: Copy>(count: Int, item: T) -> List<Padded<T>> {
  List.filled(count, Padded { item })
}
