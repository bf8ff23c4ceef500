// Lowers the limit on a placement's cost as good detections are found, when only the best few are
// wanted.
//
// Whether a detection is reported depends only on those that rank before it. So if everything past
// some cutoff is dropped, selecting from the rest gives the start of the true results, exactly. It
// may give too few of them, since a later detection can suppress two that the cutoff counted on.
// `finish` says when that has happened.

import ./suppression { Cost, Detection, Spacing, ranks_before, select }

// Holds every detection so far that doesn't rank after the cutoff.
internal type Shortlist {
  pub readonly spacing: Spacing,
  // The cutoff is put at the detection that would be reported in this position. None means no
  // cutoff.
  quota: Size?,
  pub readonly max_cost: F64,
  // The most that the next detection may cost.
  pub readonly limit: F64,
  pub readonly detections: List<Detection> = [],
  is_cut: Bool = false,
  size_at_last_review: Size = 0,
}
  claim every cost: Cost {
    if cost <= @limit { cost <= @max_cost }
  }
  claim every detection in @detections { detection.cost <= @max_cost }

internal fn Shortlist.new(spacing: Spacing, quota: Size?, max_cost: F64) -> Shortlist {
  Shortlist { spacing, quota, max_cost, limit: max_cost }
}

internal fn Shortlist.add(edit self, detection: Detection) {
  proved require detection.cost <= @limit

  @detections.push(detection)
}

// Adds those that cost no more than the limit, and then reviews it.
internal fn Shortlist.add_all(edit self, detections: [Detection]) {
  claim every kept in @detections { (old @detections).has(kept) or detections.has(kept) }

  for detection in detections {
    if detection.cost <= @limit { @add(detection) }
  }

  @review()
}

// Moves the cutoff up if it can. Every detection that's added afterward has to be later in reading
// order than all those before, so that it loses a tie.
internal fn Shortlist.review(edit self) {
  quota = @quota else return

  // Waiting for the list to double keeps the time spent on sorting in proportion.
  if @detections.size <= 2 * @size_at_last_review or @detections.size < quota { return }

  best = select(edit @detections, @spacing, quota)
  if best.size == quota and best.last() is some(cutoff) {
    @detections.retain(detection => not ranks_before(cutoff, detection))
    @limit = cutoff.cost.nextafter(-F64.infinity())
    @is_cut = true
  }

  @size_at_last_review = @detections.size
}

// Returns the detections to report, or none if some of them may have been cut off.
internal fn Shortlist.finish(edit self, max_matches: Size?) -> List<Detection>? {
  limit = max_matches else @detections.size
  best = select(edit @detections, @spacing, limit)
  if @is_cut and best.size != max_matches { none } else { best }
}
