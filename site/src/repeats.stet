// Finding an item that's in a list twice.

pub spec fn is_repeated<T: Equal>(item: T, items: [T]) -> Bool {
  any i in 0..items.size { items[i] == item and items[..i].has(item) }
}

pub fn first_repeat<T: Equal + Copy>(items: [T]) -> T? {
  claim (result is none) == items.all_distinct(it => it)
  claim if result is some(item) { is_repeated(item, items) }

  for i, item in items {
    if items[..i].has(item) { return item }
  }

  none
}
