// Why a tally of the changes between two histories is their difference. Only proofs use this.
part of tally

// Whether this change is all that separates two histories' presents, going by ids.
internal spec fn moves<Item: Owned + Copy, Time: Owned + Copy>(
  change: Change<Item, Time>,
  was: [Step<Item, local.Id<Time>>],
  now: [Step<Item, local.Id<Time>>],
) -> Bool {
  opaque

  match change {
    :entered(entry) => has_one_more(now, was, entry)
    :left(entry) => has_one_more(was, now, entry)
  }
}

spec fn has_one_more<Item: Owned + Copy, Time: Owned + Copy>(
  more: [Step<Item, local.Id<Time>>],
  fewer: [Step<Item, local.Id<Time>>],
  extra: Entry<Item, Time>,
) -> Bool {
  is_present(more, extra)
    and holds(more, extra.id.serial)
    and not holds(fewer, extra.id.serial)
    and (every serial: Serial {
      serial == extra.id.serial or holds(more, serial) == holds(fewer, serial)
    })
    and every entry: Entry<Item, Time> {
      entry.id.serial == extra.id.serial or is_present(more, entry) == is_present(fewer, entry)
    }
}

internal proof fn only_change_moves<Item: Owned + Copy, Time: Owned + Copy>(
  change: Change<Item, Time>,
  was: [Step<Item, local.Id<Time>>],
  now: [Step<Item, local.Id<Time>>],
  limit: Int,
) {
  require is_only_change(change, was, now),
    has_unique_serials(was, limit),
    has_unique_serials(now, limit)
  claim moves(change, was, now)

  if change is :entered(entry) { one_more_by_id(now, was, entry, limit) }

  // An item that leaves is the same case, seen from the other end.
  if change is :left(entry) { one_more_by_id(was, now, entry, limit) }
}

proof fn one_more_by_id<Item: Owned + Copy, Time: Owned + Copy>(
  more: [Step<Item, local.Id<Time>>],
  fewer: [Step<Item, local.Id<Time>>],
  extra: Entry<Item, Time>,
  limit: Int,
) {
  require keeps_one_more(more, fewer, extra.step()), has_unique_serials(more, limit)
  claim has_one_more(more, fewer, extra)

  (all, rest) = (present(more), present(fewer))
  joined = rest + [extra.step()]
  prove is_permutation(all, joined)
  prove all.all_distinct(step => step.label.serial)

  // So none of the rest has the extra entry's serial.
  permutation_distinct(all, joined, step => step.label.serial)
}

internal spec fn Tally.is_blank(self) -> Bool { @entered.size == 0 and @left.size == 0 }

internal spec fn Tally.has_added(self, was: Tally<Item, Time>, change: Change<Item, Time>) -> Bool {
  opaque

  every serial: Serial {
    (entered, left) = (@entered.get(serial), @left.get(serial))
    if serial != change.id().serial {
      identical(entered, was.entered.get(serial)) and identical(left, was.left.get(serial))
    } else {
      match change {
        :entered(entry) => identical(entered, some(entry)) and identical(left, was.left.get(serial))
        :left(entry) => entered is none
          and identical(
            left,
            if was.entered.has(serial) { was.left.get(serial) } else { some(entry) },
          )
      }
    }
  }
}

// Whether each entry is under its own serial, and has this queue's number.
internal spec fn Tally.is_numbered(self, number: Int) -> Bool {
  opaque

  is_filed(@entered, number) and is_filed(@left, number)
}

spec fn is_filed<Item: Owned + Copy, Time: Owned + Copy>(
  entries: Map<Serial, Entry<Item, Time>>,
  number: Int,
) -> Bool {
  every serial: Serial {
    if entries.get(serial) is some(entry) {
      entry.id.serial == serial and entry.id.queue_number == number
    }
  }
}

// Whether this is the net change from one history's present to another's.
internal spec fn Tally.spans(
  self,
  first: [Step<Item, local.Id<Time>>],
  last: [Step<Item, local.Id<Time>>],
) -> Bool {
  opaque

  (every serial: Serial {
    (if @entered.get(serial) is some(entry) { is_present(last, entry) })
      and (if @left.get(serial) is some(entry) {
        is_present(first, entry) and holds(first, serial)
      })
      and if @entered.has(serial) {
        holds(last, serial) and holds(first, serial) == @left.has(serial)
      } else {
        holds(last, serial) == (holds(first, serial) and not @left.has(serial))
      }
  })
    and every entry: Entry<Item, Time> {
      if is_present(last, entry) and not @entered.has(entry.id.serial) { is_present(first, entry) }
    }
}

internal proof fn nothing_tallied<Item: Owned + Copy, Time: Owned + Copy>(
  tally: Tally<Item, Time>,
  steps: [Step<Item, local.Id<Time>>],
  number: Int,
) {
  require tally.is_blank()
  claim tally.is_numbered(number) and tally.spans(steps, steps)
}

internal proof fn tallied<Item: Owned + Copy, Time: Owned + Copy>(
  before: Tally<Item, Time>,
  after: Tally<Item, Time>,
  change: Change<Item, Time>,
  first: [Step<Item, local.Id<Time>>],
  was: [Step<Item, local.Id<Time>>],
  now: [Step<Item, local.Id<Time>>],
  number: Int,
) {
  require after.has_added(before, change),
    before.is_numbered(number),
    change.id().queue_number == number
  claim after.is_numbered(number)
  claim if before.spans(first, was) and moves(change, was, now) { after.spans(first, now) }
}

internal spec fn Tally.gives(
  self,
  difference: Difference<Item, Time>,
  items: Order<Item>,
  times: Order<Time>,
) -> Bool {
  lists(difference.entered, @entered, @left, items, times)
    and lists(difference.left, @left, @entered, items, times)
}

// Whether these are the entries that are only in the first map, in the order that a difference has.
spec fn lists<Item: Owned + Copy, Time: Owned + Copy>(
  found: [Entry<Item, Time>],
  entries: Map<Serial, Entry<Item, Time>>,
  others: Map<Serial, Entry<Item, Time>>,
  items: Order<Item>,
  times: Order<Time>,
) -> Bool {
  opaque

  is_permutation(found, entries.values().filter(entry => not others.has(entry.id.serial)))
    and if items.is_valid() and times.is_valid() {
      every later in 0..found.size {
        every earlier in 0..later { not is_ahead(found[later], found[earlier], items, times) }
      }
    }
}

proof fn is_fit_to_sort<Item: Owned + Copy, Time: Owned + Copy>(
  entries: [Entry<Item, Time>],
  items: Order<Item>,
  times: Order<Time>,
) {
  require items.is_valid(), times.is_valid()
  claim is_strict_weak_order(entries, (a, b) => is_ahead(a, b, items, times))
}

internal proof fn tally_is_difference<Item: Owned + Copy, Time: Owned + Copy>(
  tally: Tally<Item, Time>,
  difference: Difference<Item, Time>,
  first: [Step<Item, local.Id<Time>>],
  last: [Step<Item, local.Id<Time>>],
  number: Int,
  items: Order<Item>,
  times: Order<Time>,
) {
  require tally.gives(difference, items, times), tally.is_numbered(number)

  claim every entry in difference.entered { entry.id.queue_number == number }
  claim every entry in difference.left { entry.id.queue_number == number }
  claim if tally.spans(first, last) { is_difference(difference, first, last, items, times) }

  has_entries(difference.entered, tally.entered, tally.left, number, items, times)
  has_entries(difference.left, tally.left, tally.entered, number, items, times)
}

proof fn has_entries<Item: Owned + Copy, Time: Owned + Copy>(
  found: [Entry<Item, Time>],
  entries: Map<Serial, Entry<Item, Time>>,
  others: Map<Serial, Entry<Item, Time>>,
  number: Int,
  items: Order<Item>,
  times: Order<Time>,
) {
  require lists(found, entries, others, items, times), is_filed(entries, number)

  claim every entry in found {
    identical(entries.get(entry.id.serial), some(entry)) and not others.has(entry.id.serial)
  }

  claim every serial: Serial {
    if entries.has(serial) and not others.has(serial) {
      any entry in found { entry.id.serial == serial }
    }
  }

  claim found.all_distinct(entry => entry.id.serial)
  claim if items.is_valid() and times.is_valid() { is_in_turn(found, items, times) }

  unsorted = entries.values().filter(entry => not others.has(entry.id.serial))
  prove every serial, entry in entries { entry.id.serial == serial }
  prove is_permutation(found, unsorted)
}
