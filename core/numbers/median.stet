// Finds medians without sorting.

// A list this short is sorted instead.
const few = 16

// So is one that has had this many passes. Values that rise and then fall can make every pivot a
// poor one, and a pass then drops only a few of them.
const most_passes = 64

// Returns the value that would be at index `rank` if the values, which can't be NaN, were sorted.
pub fn nth_lowest(take values: List<F64>, rank: Size) -> F64 {
  require rank < values.size

  var wanted = rank
  for _ in 0..most_passes {
    if values.size <= few { break }
    pivot = pivot_of(values, F64(wanted) / F64(values.size))
    (below, equal) = counts_around(values, pivot)
    if wanted < below {
      keep_where(edit values, value => value < pivot)
    } else if wanted >= below + equal {
      keep_where(edit values, value => value > pivot)
      wanted -= below + equal
    } else {
      return pivot
    }
  }

  values.sort_by(value => value)
  values[wanted]
}

// A value, which can't be NaN, and how much it counts for, which is more than 0.
pub data Weighted { value: F64, weight: F64 }

// Returns the value at which the weights, added up from the lowest value, reach half of `total`,
// which is their sum.
pub fn weighted_median(items: [Weighted], total: F64) -> F64 {
  require items.size > 0

  half = total / 2.0

  // The sums here are in another order, so they only decide what rounding couldn't change.
  doubt = 4.0 * F64(items.size) * F64.epsilon() * total
  var left = copy items, passed = 0.0
  for _ in 0..most_passes {
    if left.is_empty() { break }
    pivot = middle_of_three(left[0].value, left[left.size / 2].value, left[left.size - 1].value)
    (below, through) = weights_around(left, pivot)
    if passed + below > half + doubt {
      keep_where(edit left, item => item.value < pivot)
    } else if passed + through < half - doubt {
      keep_where(edit left, item => item.value > pivot)
      passed += through
    } else if passed + below < half - doubt and passed + through > half + doubt {
      return pivot
    } else {
      break
    }
  }

  passed = 0.0
  for item in items.sorted_by(each => each.value) {
    passed += item.weight
    if passed >= half { return item.value }
  }

  panic("the weights add up to the total")
}

// Guesses the value that's this part of the way through the sorted values, from a few of them.
fn pivot_of(values: [F64], part: F64) -> F64 {
  var sample = [0.0; 7]
  for i in 0..7 { sample[i] = values[(2 * i + 1) * values.size / 14] }
  sample.sort_by(value => value)
  sample[(1.0 + 5.0 * part).to_int_clamped(1, 5)]
}

fn middle_of_three(a: F64, b: F64, c: F64) -> F64 { max(min(a, b), min(max(a, b), c)) }

// Counts the values that are below the pivot, and those that equal it.
simd fn counts_around(values: [F64], pivot: F64) -> (Size, Size) {
  var below = 0, equal = 0
  for value in values {
    below += Int(value < pivot)
    equal += Int(value == pivot)
  }

  (below, equal)
}

// Adds up the weights of the values that are below the pivot, and of those that aren't above it.
simd fn weights_around(items: [Weighted], pivot: F64) -> (F64, F64) {
  var below = [0.0; 8], through = [0.0; 8]
  whole = items.size - items.size % 8
  for start in 0..whole by 8 {
    part = items[start..start + 8]
    for k in 0..8 {
      below[k] += if part[k].value < pivot { part[k].weight } else { 0.0 }
      through[k] += if part[k].value <= pivot { part[k].weight } else { 0.0 }
    }
  }

  var all_below = below.sum(), all_through = through.sum()
  for item in items[whole..] {
    all_below += if item.value < pivot { item.weight } else { 0.0 }
    all_through += if item.value <= pivot { item.weight } else { 0.0 }
  }

  (all_below, all_through)
}

// This is `retain` without a branch, which would be mispredicted half of the time.
inline fn keep_where<T: Plain>(edit items: List<T>, is_kept: fn(T) -> Bool) {
  var kept: Size = 0
  for i in 0..items.size {
    item = items[i]
    items[kept] = item
    kept += Int(is_kept(item))
  }

  items.truncate(kept)
}
