// A list that only grows, and whose copies share the items that they have in common. A replay is
// copied for each rest that it tries, and this keeps that cheap however long the log is.

pub type History<T: Owned + Copy> { newest: Frozen<Link<T>>? }

type Link<T: Owned + Copy> { item: T, earlier: Frozen<Link<T>>? }

pub fn History.new() -> History<T> { History { newest: none } }

// The items, oldest first.
pub spec fn History.items(self) -> [T] { items_up_to(@newest) }

spec fn items_up_to<T: Owned + Copy>(newest: Frozen<Link<T>>?) -> [T] {
  link = newest else return []
  items_up_to(link.earlier) + [link.item]
}

pub fn History.add(edit self, take item: T) {
  claim identical(@items(), (old self).items() + [old item])

  @newest = Frozen.of(Link { item, earlier: @newest })
}

pub fn History.oldest_first(self) -> List<T> {
  claim identical(result, @items())

  var items = List<T>(), next = @newest
  while next is some(link) {
    invariant identical(items_up_to(next) + items.reversed(), @items())

    items.push(link.item)
    next = link.earlier
  }

  items.reverse()
  items
}

test "adding to a copy leaves the original alone" {
  var original = History<Int>.new()
  original.add(1)
  var branch = copy original
  branch.add(2)
  expect original.oldest_first() == [1] and branch.oldest_first() == [1, 2]
}
