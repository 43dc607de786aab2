// A warehouse ships the lot of milk that expires soonest. Some of its records arrive late, and one
// turns out to be wrong.
import retroqueue { Change, RetroQueue }

data Lot { name: Text, expires: Int }

fn expires_sooner(a: Lot, b: Lot) -> Bool { a.expires < b.expires }

fn earlier(a: Int, b: Int) -> Bool { a < b }

fn report(what: Str, change: Change<Lot, Int>) {
  match change {
    :entered(entry) => Console.print("{what}: {entry.item.name} is in stock")
    :left(entry) => Console.print("{what}: {entry.item.name} is gone")
  }
}

fn main() {
  // Times and expiry dates are days of the month.
  var stock = RetroQueue<Lot, Int>.new(expires_sooner, earlier)
  report("Day 2, lot A arrives", stock.insert(2, Lot { name: "A", expires: 20 }).change)
  report("Day 3, lot B arrives", stock.insert(3, Lot { name: "B", expires: 25 }).change)
  report("Day 6, a lot is shipped", stock.remove_min(6).change)

  // C expires first, so it's the one that was shipped on day 6, and A is still on the shelf.
  late = stock.insert(4, Lot { name: "C", expires: 12 })
  report("Late record, lot C arrived on day 4", late.change)

  _ = stock.remove_min(1) catch refusal {
    Console.print("Late record, a lot was shipped on day 1: refused, as {refusal}")
  }

  report("Correction, lot C never arrived", stock.withdraw(late.id))
  Console.print("In stock now: {stock.entries().map(entry => entry.item.name).join(", ")}")
}
