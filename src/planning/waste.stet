// The least of a minimum spend that has to go to waste. What isn't spent is paid as a top-up, and
// the only other way to use it up may be to buy what another vendor sells for less.
//
// Choosing what to buy is a knapsack problem. It's solved by listing the best sets of the first
// purchase, of the first two, and so on. A search asks about much the same purchases again and
// again, so those lists are kept.

// What goes toward a vendor's minimum, and how much of that could be saved by going elsewhere.
pub data Purchase { spend: Int = 0, markup: Int = 0 } where 0 <= markup <= spend

fn Purchase.worth(self) -> Int { @spend - @markup }

fn Purchase.waste(self, unspent: Int) -> Int { @markup + max(unspent - @spend, 0) }

// `best` has the sums of sets of this row's purchase and the earlier ones, in order of spend. Each
// is worth more than the last, and has a higher markup, since any other never wastes the least.
data Row { purchase: Purchase, best: List<Purchase> }

// It answers for any unspent amount up to `reach`. Its first row buys nothing.
data Table { reach: Int, rows: List<Row> }

fn Table.new(reach: Int) -> Table {
  Table { reach, rows: [Row { purchase: Purchase {}, best: [Purchase {}] }] }
}

pub type Tables { by_vendor: Map<Size, Table> = Map(), short_row: Size, allowance: Int }

// A row can be twice as long as the last. So to bound their time and memory, those that are longer
// than `short_row` may only have `allowance` sums between them.
pub fn Tables.new(short_row: Size = 1000, allowance: Int = 4_000_000) -> Tables {
  Tables { short_row, allowance }
}

// The least that any set of the purchases wastes. Once the allowance has run out, it may be less
// than that. It's quickest if they begin as this vendor's last ones did.
pub fn Tables.least_waste(edit self, vendor: Size, unspent: Int, purchases: [Purchase]) -> Int {
  left = unspent - purchases.filter(each => each.markup == 0).sum(each => each.spend)
  if left <= 0 { return 0 }

  marked_up = purchases.filter(each => each.markup > 0)
  edit table = @by_vendor.get_or_insert_by(vendor, () => Table(unspent))
  if table.reach < left { table = Table(unspent) }
  for at, purchase in marked_up {
    if table.rows.get(at + 1)?.purchase == purchase { continue }

    size = table.rows[at].best.size
    if size > @short_row and 2 * size > @allowance { return waste_in_parts(left, marked_up) }
    best = with_or_without(purchase, table.rows[at].best, table.reach)
    if size > @short_row { @allowance -= best.size }
    table.rows.truncate(at + 1)
    table.rows.push(Row { purchase, best })
  }

  best = table.rows[marked_up.size].best
  enough = best.partition_point(sum => sum.spend < left)
  short = best[enough - 1].waste(left)
  if best.get(enough) is some(sum) { min(short, sum.markup) } else { short }
}

// The next row's sums, as far as the first that spends `reach`.
fn with_or_without(purchase: Purchase, sums: [Purchase], reach: Int) -> List<Purchase> {
  var best = List<Purchase>(), without = 0
  for sum in sums {
    more = Purchase { spend: sum.spend + purchase.spend, markup: sum.markup + purchase.markup }
    while without < sums.size and sums[without].spend <= more.spend {
      add_unless_beaten(edit best, sums[without])
      without += 1
    }

    add_unless_beaten(edit best, more)
  }

  best.truncate(best.partition_point(sum => sum.spend < reach) + 1)
  best
}

// `sum` has to spend at least as much as the others.
fn add_unless_beaten(edit best: List<Purchase>, sum: Purchase) {
  if best.last() is some(last) and last.worth() >= sum.worth() { return }
  while best.last() is some(last) and last.markup >= sum.markup { _ = best.pop() }
  best.push(sum)
}

// The least waste if part of a purchase could be made, which is never more than the true amount.
fn waste_in_parts(unspent: Int, purchases: [Purchase]) -> Int {
  var fairest_first = copy purchases, left = unspent, markups = 0
  fairest_first.sort_with((a, b) => i128(a.markup) * b.spend < i128(b.markup) * a.spend)
  for purchase in fairest_first {
    if purchase.spend >= left {
      part = purchase.markup.mul_div(left, purchase.spend, :ceiling)
        else panic("it's at most the markup")
      return markups + part
    }

    markups += purchase.markup
    left -= purchase.spend
  }

  markups + left
}
