// Steps around a cycle of `count` items, such as the corners of a profile or the points of a loop.

pub fn after(at: Int, count: Int) -> Int {
  if at + 1 == count { 0 } else { at + 1 }
}

pub fn before(at: Int, count: Int) -> Int {
  if at == 0 { count - 1 } else { at - 1 }
}
