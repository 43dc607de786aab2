// Times loads that are unlike the warehouse's: many tiny queues, and items or times that are costly
// to copy. It prints a digest of each one's answers, so that two builds can be compared.
import random
import retroqueue { Id, RetroQueue }
import ./measure { less, report_digest }

data Packet { priority: Int, payload: List<u8> }

fn is_more_urgent(a: Packet, b: Packet) -> Bool { a.priority < b.priority }

fn alphabetical(a: Text, b: Text) -> Bool { a < b }

// Amends a queue with records of which a fifth are late, and counts the ones that it still has.
fn amend<Item: Owned + Copy, Time: Owned + Copy>(
  take queue: RetroQueue<Item, Time>,
  amendments: Int,
  edit rng: random.Rng,
  item_of: fn(Int) -> Item,
  time_of: fn(Int) -> Time,
) -> Int {
  var ids = List<Id<Time>>()
  for now in 0..amendments {
    time = time_of(if rng.below(5) == 0 { rng.below(now + 1) } else { now })
    if rng.below(20) == 0 and not ids.is_empty() {
      _ = queue.withdraw(ids[rng.below(ids.size)]) catch _ { continue }
    } else if rng.below(5) < 3 {
      ids.push(queue.insert(time, item_of(rng.below(1_000_000))).id)
    } else {
      receipt = queue.remove_min(time) catch _ { continue }
      ids.push(receipt.id)
    }
  }

  ids.count(id => queue.has(id))
}

fn main() {
  var rng = random.new(1)
  report_digest("300,000 queues of 4 amendments", () => {
    var total = 0
    for _ in 0..300_000 {
      total += amend(RetroQueue<Int, Int>.new(less, less), 4, edit rng, n => n, n => n)
    }

    total
  })

  report_digest("100,000 queues of 4 amendments, with texts", () => {
    var total = 0
    for _ in 0..100_000 {
      queue = RetroQueue<Text, Text>.new(alphabetical, alphabetical)
      total += amend(queue, 4, edit rng, n => n.zero_pad(30), n => n.zero_pad(30))
    }

    total
  })

  report_digest("300,000 amendments, with texts", () => {
    queue = RetroQueue<Text, Text>.new(alphabetical, alphabetical)
    amend(queue, 300_000, edit rng, n => n.zero_pad(30), n => n.zero_pad(30))
  })

  report_digest("300,000 amendments, with 1.5 KB packets", () => {
    queue = RetroQueue<Packet, Int>.new(is_more_urgent, less)
    amend(
      queue,
      300_000,
      edit rng,
      n => Packet { priority: n, payload: List.filled(1500, u8(0)) },
      n => n,
    )
  })
}
