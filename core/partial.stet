// Finds the placements that overhang the grid or compare a missing cell, and has them compete with
// the whole ones, which are left to a hunt, the plain search or the count of mismatches.

import masks
import parallel
import random
import ./grid { Frame }
import ./left_out { is_left_out, lanes_left_in, left_out_near }
import ./orientation { Orientation }
import ./scoring { Bar, lanes }
import ./shortlist { Shortlist }
import ./suppression { Detection }
import ./terms { SeenPercent, Terms }

// A placement's cost, which is NaN or infinite if it has no score, and how many cells it sees.
internal data Glimpse { cost: F64, seen: Size }

// Looks at one grid through one template.
internal trait Viewer {
  // Whether a placement has this cost, and sees this many cells.
  spec sees(self, x: Int, y: Int, orientation: Orientation, cost: F64, seen: Int) -> Bool

  // No placement costs less than this.
  perfect_cost(self) -> F64 uses nothing

  // Returns a bit for each of the placements from (x, y) rightward. It's set if the placement isn't
  // whole and meets the bar, and may be set for others.
  sift(self, x: Int, y: Int, orientation: Orientation, bar: Bar) -> u16 uses nothing

  glimpse(self, x: Int, y: Int, orientation: Orientation) -> Glimpse uses nothing
    claim if result.cost.is_finite() { @sees(x, y, orientation, result.cost, result.seen) }
}

// How many cells the template compares, and the fewest of them that a placement has to see.
internal data Share { compared: Size, least: Size }

internal fn Share.new(compared: Size, percent: SeenPercent) -> Share {
  claim result.compared == compared
  claim every seen: Size { (seen >= result.least) == (100 * seen >= percent * compared) }

  Share { compared, least: (percent * compared).ceil_div(100) }
}

// Returns none unless the placement has a score that's within the limit, and sees enough.
internal inline fn Glimpse.detection(
  self,
  x: Int,
  y: Int,
  orientation: Orientation,
  share: Share,
  max_cost: F64,
) -> Detection? {
  if not (@cost.is_finite() and @cost <= max_cost and @seen >= share.least) { return none }
  Detection { cost: @cost, x, y, orientation, unseen: u32(share.compared - @seen) }
}

// The detection qualifies, isn't left out, and is true of the grid.
internal spec fn is_rival(viewer: any Viewer, terms: Terms, share: Share, each: Detection) -> Bool {
  seen = share.compared - each.unseen
  terms.orientations.has(each.orientation)
    and each.cost <= terms.max_cost
    and seen >= share.least
    and not terms.leave_out(each)
    and viewer.sees(each.x, each.y, each.orientation, each.cost, seen)
}

// Returns the detections to report, best first. choose(rivals) does that for the whole placements
// and just the partly seen ones that it's given. spend(count) is told of each batch of those that's
// found, and may fail to stop the scan.
internal inline fn run<E>(
  viewer: any Viewer,
  terms: Terms,
  share: Share,
  spend: fn(Size) fails E,
  choose: fn([Detection]) -> List<Detection> fails E,
) -> List<Detection> {
  if terms.max_matches == 0 { return [] }

  // The rivals that were cut off don't matter if the list is full before their turn. Otherwise the
  // scan has to be repeated, so the first has room to spare.
  var quota = 2 * (terms.max_matches else 0)
  while 0 < quota <= Size.max_items() {
    rivals = scan(viewer, terms, share, quota, spend)
    best = choose(rivals.detections)
    if rivals.cutoff is none { return best }
    if best.size == terms.max_matches and best.all(each => rivals.admits(each)) { return best }
    quota *= 2
  }

  choose(scan(viewer, terms, share, none, spend).detections)
}

// The corners at which enough of the template's rectangle could be inside the grid.
internal data Range { orientation: Orientation, corners: Frame }

internal fn range_of(terms: Terms, least: Size, orientation: Orientation) -> Range? {
  (width, height) = orientation.size_of(terms.spacing.width, terms.spacing.height)
  (most_columns, most_rows) = (min(width, terms.width), min(height, terms.height))
  if most_columns * most_rows < least { return none }
  (columns, rows) = (least.ceil_div(most_rows), least.ceil_div(most_columns))
  (x, y) = (columns - width, rows - height)
  (right, bottom) = (terms.width - columns + 1, terms.height - rows + 1)
  Range { orientation, corners: Frame { x, y, width: right - x, height: bottom - y } }
}

// A job is this many corners of one row, from (x, y) on.
const job_width = 256

data Job { x: Int, y: Int }

// The jobs are shuffled, so that the cutoff is soon tight even if the grid gets better row by row.
fn jobs_for(ranges: [Range]) -> List<Job> {
  frames = ranges.map(range => range.corners)
  first = frames.first() else return []
  var left = first.x, top = first.y, right = first.x, bottom = first.y
  for frame in frames {
    (left, top) = (min(left, frame.x), min(top, frame.y))
    (right, bottom) = (max(right, frame.x + frame.width), max(bottom, frame.y + frame.height))
  }

  var jobs = List<Job>(), rng = random.new(0)
  for y in top..bottom {
    for x in left..right by job_width { jobs.push(Job { x, y }) }
  }

  rng.shuffle(edit jobs)
  jobs
}

// Lists each partly seen placement that qualifies, up to a cutoff. Some whole ones may be listed
// too, which does no harm, since a place is only reported once.
fn scan<E>(
  viewer: any Viewer,
  terms: Terms,
  share: Share,
  quota: Size?,
  spend: fn(Size) fails E,
) -> Shortlist {
  claim if succeeds {
    every each in result.detections { is_rival(viewer, terms, share, each) }
  }

  ranges = terms.orientations.filter_map(orientation => range_of(terms, share.least, orientation))
  jobs = jobs_for(ranges)
  var shortlist = Shortlist.new(terms.spacing, quota, terms.max_cost), done = 0
  while done < jobs.size {
    invariant every each in shortlist.detections { is_rival(viewer, terms, share, each) }

    // The jobs of a wave share one cutoff, so waves start small.
    wave = jobs[done..].first_items(4 + min(done / 8, 250))
    cutoff = shortlist.cutoff
    found = parallel.map(wave, job => scan_job(viewer, terms, share, ranges, job, cutoff))
    spend(found.sum(detections => detections.size))
    for detections in found {
      invariant every each in shortlist.detections { is_rival(viewer, terms, share, each) }

      shortlist.add_all(detections)
    }

    done += wave.size
  }

  shortlist
}

fn scan_job(
  viewer: any Viewer,
  terms: Terms,
  share: Share,
  ranges: [Range],
  job: Job,
  cutoff: Detection?,
) -> List<Detection> {
  proved require every range in ranges { terms.orientations.has(range.orientation) }
  claim every each in result { is_rival(viewer, terms, share, each) }

  bar = if cutoff is some(last) {
    bar_to_beat(last, share, viewer.perfect_cost(), job.y)
  } else {
    Bar { cost: terms.max_cost, seen: share.least }
  }

  side = max(terms.spacing.width, terms.spacing.height)
  reach = Frame { x: job.x, y: job.y, width: job_width + lanes + side, height: side }
  near = left_out_near(reach, terms.left_out)
  var found = List<Detection>()
  for Range { orientation, corners } in ranges {
    if job.y < corners.y or job.y >= corners.y + corners.height { continue }
    (width, height) = orientation.size_of(terms.spacing.width, terms.spacing.height)
    for left in max(job.x, corners.x)..min(job.x + job_width, corners.x + corners.width) by lanes {
      left_in = lanes_left_in(left, job.y, width, height, near)
      if left_in == 0 { continue }
      var open = u64(left_in & viewer.sift(left, job.y, orientation, bar))
      while open != 0 {
        invariant every each in found { is_rival(viewer, terms, share, each) }
        invariant every lane in 0..64 {
          if has_bit(open, lane) { has_bit(left_in, lane) }
        }

        x = left + masks.first_set_bit(open)

        // Only the lanes that are left in were opened.
        prove not is_left_out(Frame { x, y: job.y, width, height }, terms.left_out)

        open = masks.clear_first_set_bit(open)
        glimpse = viewer.glimpse(x, job.y, orientation)
        if glimpse.detection(x, job.y, orientation, share, terms.max_cost) is some(rival) {
          found.push(rival)
        }
      }
    }
  }

  found
}

// Returns what a placement in row y needs, in order to rank before the cutoff. It can only tie with
// a perfect cost, so a grid that's full of those needn't have them all scored.
fn bar_to_beat(cutoff: Detection, share: Share, perfect_cost: F64, y: Int) -> Bar {
  to_win_a_tie = share.compared - cutoff.unseen + Int(y > cutoff.y)
  Bar {
    cost: cutoff.cost,
    seen: if cutoff.cost == perfect_cost { to_win_a_tie } else { share.least },
  }
}
