// Times are compared by their tens, so that ones that tie can still be told apart.
fn by_tens(a: u8, b: u8) -> Bool { a / 10 < b / 10 }

fn key(id: Id<u8>) -> (u8, Int) { (id.time / 10, id.serial) }

type Edit = insert(u8) | remove(u8) | split_and_join(u8)

fn check<n>(edits: [Edit], first_serial: Int, stride: Int) {
  order = Order<u8> { before: by_tens }
  var ids = Ids<u8, n>.new(0), list = List<Id<u8>>(), given = List<Id<u8>>()
  for change in edits {
    match change {
      :insert(time) => if list.size < n - 1 {
        id = Id.new(time, first_serial + given.size * stride)
        at = list.count(other => key(other) < key(id))
        expect ids.count_until(time, order) == at
        ids.insert(at, id)
        list.insert(at, id)
        given.push(id)
      }
      :remove(at) => if at < list.size {
        ids.remove(at)
        list.remove(at)
      }
      :split_and_join(pick) => {
        later = ids.split_off(Int(pick) % (list.size + 1))
        for at in 0..later.size { ids.push(later.get(at)) }
      }
    }

    expect List.filled_by(ids.size, at => ids.get(at)) == list
  }

  for id in given {
    expect ids.find(id, order) == list.find(id)
    expect ids.find(Id.new(id.time +% 128, id.serial), order) is none
    expect ids.count_before(id, order) == list.count(other => key(other) < key(id))
  }
}

// The serials are small, or pass 2^32 on the way, or are all large.
test "ids agree with a list, whatever their serials" (start: [u8; 60], edits: List<Edit>) {
  (first_serial, stride) = each((0, 1), ((1 << 32) - 20, 1), (7, 1 << 32))
  all = start.map(time => Edit.insert(time)) + edits
  check<32>(all, first_serial, stride)
  check<64>(all, first_serial, stride)
  check<64>(edits, first_serial, stride)
}
