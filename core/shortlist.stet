// Lowers the limit on a placement's cost as good detections are found, when only the best few are
// wanted.
//
// Whether a detection is reported depends only on those that rank before it. So if everything past
// some cutoff is dropped, selecting from the rest gives the start of the true results, exactly. It
// may give too few of them, since a later detection can suppress two that the cutoff counted on.
// `finish` says when that has happened.

import ./suppression { Cost, Detection, Spacing, ranks_before, select }

// Holds every detection so far that doesn't rank after the cutoff.
internal type Shortlist {
  pub readonly spacing: Spacing,
  // The cutoff is put at the detection that would be reported in this position. None means no
  // cutoff.
  quota: Size?,
  pub readonly max_cost: F64,
  // The most that the next detection may cost, if it would lose a tie with all those so far.
  pub readonly limit: F64,
  pub readonly detections: List<Detection> = [],
  pub readonly cutoff: Detection? = none,
  size_at_last_review: Size = 0,
}
  claim every cost: Cost {
    (cost <= @limit) == (cost <= @max_cost and if @cutoff is some(last) { cost < last.cost })
  }

  claim if @cutoff is some(last) { last.cost <= @max_cost }
  claim every detection in @detections {
    detection.cost <= @max_cost and if @cutoff is some(last) { detection.cost <= last.cost }
  }

// The detection is on the list, or is no better than any that can be.
internal spec fn Shortlist.covers(self, detection: Detection) -> Bool {
  @detections.has(detection) or (@cutoff is some(last) and last.cost <= detection.cost)
}

internal fn Shortlist.new(spacing: Spacing, quota: Size?, max_cost: F64) -> Shortlist {
  Shortlist { spacing, quota, max_cost, limit: max_cost }
}

// Whether a detection meets the limit, and doesn't rank after the cutoff.
internal fn Shortlist.admits(self, detection: Detection) -> Bool {
  if @cutoff is some(last) {
    not ranks_before(last, detection)
  } else {
    detection.cost <= @max_cost
  }
}

internal fn Shortlist.add(edit self, detection: Detection) {
  proved require @admits(detection)

  @detections.push(detection)
}

// Adds those that it admits, and then reviews the cutoff.
internal fn Shortlist.add_all(edit self, detections: [Detection]) {
  claim every kept in @detections { (old @detections).has(kept) or detections.has(kept) }
  claim every each: Detection {
    if (old self).covers(each) { @covers(each) }
  }

  claim every each in detections {
    if each.cost <= @max_cost { @covers(each) }
  }

  for detection in detections {
    invariant every kept in @detections { (old @detections).has(kept) or detections.has(kept) }

    if @admits(detection) { @add(detection) }
  }

  @review()
}

// Moves the cutoff up if it can.
internal fn Shortlist.review(edit self) {
  claim every kept in @detections { (old @detections).has(kept) }
  claim every each: Detection {
    if (old self).covers(each) { @covers(each) }
  }

  quota = @quota else return

  // Waiting for the list to double keeps the time spent on sorting in proportion.
  if @detections.size <= 2 * @size_at_last_review or @detections.size < quota { return }

  best = select(edit @detections, @spacing, quota)
  if best.size == quota and best.last() is some(cutoff) {
    @detections.retain(detection => not ranks_before(cutoff, detection))
    @limit = cutoff.cost.nextafter(-F64.infinity())
    @cutoff = cutoff
  }

  @size_at_last_review = @detections.size
}

// Returns the detections to report, or none if some of them may have been cut off.
internal fn Shortlist.finish(edit self, max_matches: Size?) -> List<Detection>? {
  claim if result is some(best) {
    @spacing.is_selection(best, max_matches) and every each in best { (old @detections).has(each) }
  }

  claim if result is some(best) {
    every each: Detection {
      if (old self).covers(each) { @spacing.accounts_for(best, max_matches, each) }
    }
  }

  best = select(edit @detections, @spacing, max_matches)
  if @cutoff is not none and best.size != max_matches { none } else { best }
}
