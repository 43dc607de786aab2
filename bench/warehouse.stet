// Times a warehouse's stream of amendments, most of which are on time or only a little late. It
// prints a digest of every answer, so that two builds can be compared.
import random
import retroqueue { Change, Entry, Id, RetroQueue }

const records_a_day = 1000

data Lot { number: Int, expires: Int }

fn expires_sooner(a: Lot, b: Lot) -> Bool { a.expires < b.expires }

fn earlier(a: Int, b: Int) -> Bool { a < b }

type Digest { value: Int = 0 }

fn Digest.add(edit self, number: Int) { @value = @value *% 1_000_003 +% number }

fn Digest.add_entry(edit self, entry: Entry<Lot, Int>) {
  @add(entry.id.time + entry.item.number + entry.item.expires)
}

fn Digest.add_change(edit self, change: Change<Lot, Int>) {
  match change {
    :entered(entry) => @add_entry(entry)
    :left(entry) => @add(-entry.id.time - entry.item.number)
  }
}

type Warehouse {
  stock: RetroQueue<Lot, Int> = RetroQueue<Lot, Int>.new(expires_sooner, earlier),
  ids: List<Id<Int>> = [],
  rng: random.Rng = random.new(1),
  digest: Digest = Digest {},
}

fn Warehouse.amend(edit self, now: Int) {
  if @rng.below(20) == 0 and not @ids.is_empty() {
    drawn = @rng.below(@ids.size)
    @digest.add_change(@stock.withdraw(@ids[drawn]))
    @ids.swap_remove(drawn)
    return
  }

  time = match @rng.below(100) {
    0..=79 => now
    80..=97 => max(now - 1 - @rng.below(10_000), 0)
    else => @rng.below(now + 1)
  }

  receipt = if @rng.below(100) < 52 {
    @stock.insert(time, Lot { number: now, expires: time / records_a_day + 1 + @rng.below(365) })
  } else {
    @stock.remove_min(time)
  }

  @ids.push(receipt.id)
  @digest.add_change(receipt.change)
}

fn run(amendments: Int) {
  var warehouse = Warehouse {}, refused = 0
  for now in 0..amendments {
    warehouse.amend(now) catch _ { refused += 1 }
    if warehouse.stock.min() is some(least) { warehouse.digest.add_entry(least) }
    if (now + 1) % 100_000 == 0 {
      for entry in warehouse.stock.entries() { warehouse.digest.add_entry(entry) }
    }
  }

  Console.print("{warehouse.stock.size} lots, {refused} refused, digest {warehouse.digest.value}")
}

fn main() -> u8 {
  if Env.args() is [argument] and argument.to_int() is some(amendments) {
    run(amendments)
    return 0
  }

  Log.line("usage: warehouse AMENDMENTS")
  2
}
