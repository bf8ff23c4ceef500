// Chooses the detections to report from a *hint* at each corner, which is a cost that no placement
// there can beat. Only the corners whose hints come first are ever scored.

import masks
import parallel
import ../chosen { Chosen }
import ../grid { Frame, Rect }
import ../left_out { left_out_near }
import ../orientation { Orientation }
import ../suppression { Detection, ranks_before }
import ../terms { Terms }
import ./twins { Twins }

// Has a bit for each of some orientations, by position in Orientation.all.
internal type Orientations = u8

internal fn bits_of(orientations: [Orientation]) -> Orientations {
  var bits: Orientations = 0
  for orientation in orientations { bits |= u8(1) << Int(orientation) }
  bits
}

// No placement at the corner costs less, or costs the same and sees more. The best of them is among
// the contenders, so if there are none, nothing there qualifies. An exact hint is that best one.
internal data Hint { cost: F64, unseen: u32, contenders: Orientations, is_exact: Bool = false }

internal const no_hint = Hint { cost: 0.0, unseen: 0, contenders: 0 }

internal const segment_width = 64

// The hints from (x, y) rightward, for all the orientations that have one width and height.
// Segments may overlap.
internal data Segment { x: Int, y: Int, orientations: Orientations, hints: List<Hint> }

fn first_of(orientations: Orientations) -> Orientation {
  Orientation.all[masks.first_set_bit(u64(orientations))]
}

// Returns a detection that doesn't rank after any at the corner, which has to have a contender.
inline fn Segment.guess(self, k: Size) -> Detection {
  Hint { cost, unseen, contenders, .. } = @hints[k]
  Detection { cost, x: @x + k, y: @y, orientation: first_of(contenders), unseen }
}

// A segment's best guess, when it was last looked at.
data Entry { guess: Detection, segment: Size }

fn is_sooner(a: Entry, b: Entry) -> Bool { ranks_before(a.guess, b.guess) }

// `chosen` counts from (left, top), since it can't have a negative corner.
type Queue { segments: List<Segment>, entries: Heap<Entry>, chosen: Chosen, left: Int, top: Int }

fn Queue.new(take segments: List<Segment>, terms: Terms) -> Queue {
  var left = 0, top = 0
  for segment in segments { (left, top) = (min(left, segment.x), min(top, segment.y)) }
  (width, height) = (terms.width - left, terms.height - top)
  side = max(terms.spacing.width, terms.spacing.height)
  reach = Frame { x: left, y: top, width: width + side, height: height + side }
  left_out = left_out_near(reach, terms.left_out)
    .map(rect => Rect { ..rect, x: rect.x - left, y: rect.y - top })

  chosen = Chosen.new(terms.spacing, width, height, terms.max_matches, [], left_out)
  var queue = Queue { segments, entries: Heap(), chosen, left, top }
  for i in 0..queue.segments.size { queue.enter(i) }
  queue
}

// Drops what's suppressed from a segment, and returns its best guess, if anything's left.
fn Queue.review(edit self, i: Size) -> Detection? {
  edit segment = @segments[i]
  at = (segment.y - @top) * @chosen.width + segment.x - @left
  var open = [u64(0); 8], any_open: u64 = 0, all_open = ~u64(0)
  for turn, orientation in Orientation.all {
    if (segment.orientations >> turn) & 1 == 0 { continue }
    open[turn] = ~@chosen.suppressed_from(orientation, at)
    (any_open, all_open) = (any_open | open[turn], all_open & open[turn])
  }

  var best: Detection? = none
  for k in 0..segment.hints.size {
    if (any_open >> k) & 1 == 0 { segment.hints[k] = no_hint }
    if segment.hints[k].contenders == 0 { continue }
    if (all_open >> k) & 1 == 0 {
      left = Orientation.all.filter(orientation => (open[Int(orientation)] >> k) & 1 == 1)
      segment.hints[k].confine_to(bits_of(left))
    }

    guess = segment.guess(k)
    if best is some(other) and ranks_before(other, guess) { continue }
    best = guess
  }

  best
}

// With a lopsided mask, only some of a corner's orientations may be suppressed. If a contender is,
// any of the others may now be the best.
fn Hint.confine_to(edit self, open: Orientations) {
  if @contenders & ~open != 0 { (@contenders, @is_exact) = (open, false) }
}

fn Queue.enter(edit self, segment: Size) {
  if @review(segment) is some(guess) { @entries.push(Entry { guess, segment }, is_sooner) }
}

// Removes the segment that has the best guess of all that aren't suppressed.
fn Queue.next(edit self) -> Entry? {
  for _ in 0..=@segments.size {
    entry = try @entries.pop(is_sooner)
    guess = @review(entry.segment) else continue
    if guess == entry.guess { return entry }
    @entries.push(Entry { ..entry, guess }, is_sooner)
  }

  panic("a segment is only out of date once")
}

// A segment, and one of its hints.
data Spot { segment: Size, k: Size }

// Removes up to `count` segments, and lists their hints that aren't exact and might beat `bar`.
fn Queue.take_doubts(edit self, count: Size, bar: Detection?) -> (List<Size>, List<Spot>) {
  var taken = List<Size>(), spots = List<Spot>()
  for _ in 0..count {
    entry = @next() else break
    taken.push(entry.segment)
    if bar is some(known) and ranks_before(known, entry.guess) { break }
    segment = @segments[entry.segment]
    for k, hint in segment.hints {
      if hint.is_exact or hint.contenders == 0 { continue }
      if bar is some(known) and ranks_before(known, segment.guess(k)) { continue }
      spots.push(Spot { segment: entry.segment, k })
    }
  }

  (taken, spots)
}

// Scores corners. Once it has `twins`, it scores each window and its contenders only once, and
// `known` says where the answer is in `answers`.
type Examiner {
  twins: List<Twins> = [],
  known: Map<(u64, Orientations), Size> = Map(),
  answers: List<Hint> = [],
  // How many placements it has scored.
  work: Size = 0,
}

// Makes the hints exact, unless that would bring its work to more than `most`.
fn Examiner.settle(
  edit self,
  edit segments: [Segment],
  spots: [Spot],
  most: Int,
  detect: pure fn(Int, Int, Orientation) -> Detection?,
) -> Bool {
  var fresh = List<Spot>(), places = List<Size>()
  for spot in spots {
    (segment, next) = (segments[spot.segment], @answers.size + fresh.size)
    contenders = segment.hints[spot.k].contenders
    place = if @twins.is_empty() {
      next
    } else {
      twins = @twins[if first_of(contenders).is_sideways { @twins.size - 1 } else { 0 }]
      @known.get_or_insert((twins.name(segment.x + spot.k, segment.y), contenders), next)
    }

    places.push(place)
    if place < next { continue }
    fresh.push(spot)
    @work += contenders.count_ones()
  }

  if @work > most { return false }
  @answers.append(parallel.map(fresh, spot => segments[spot.segment].exact_hint(spot.k, detect)))
  for i, spot in spots { segments[spot.segment].hints[spot.k] = @answers[places[i]] }
  true
}

fn Segment.exact_hint(self, k: Size, detect: pure fn(Int, Int, Orientation) -> Detection?) -> Hint {
  var best: Detection? = none
  for turn, orientation in Orientation.all {
    if (@hints[k].contenders >> turn) & 1 == 0 { continue }
    found = detect(@x + k, @y, orientation) else continue
    if best is some(other) and ranks_before(other, found) { continue }
    best = found
  }

  Detection { cost, unseen, orientation, .. } = best else return no_hint
  Hint { cost, unseen, contenders: bits_of([orientation]), is_exact: true }
}

// How many placements may be scored in vain before looking for twins, and before giving up.
internal data Patience { without_twins: Size, in_all: Size }

// Each match adds this much to both.
const scores_per_match = 16

// The most segments that are scored at a time.
const largest_batch = 4096

// Returns the detections to report, best first, or none if its patience runs out. `find_twins`
// gives those of the upright size first, and those of the sideways size last. `detect` scores a
// placement, and returns none unless it qualifies.
internal fn follow(
  take segments: List<Segment>,
  terms: Terms,
  patience: Patience,
  find_twins: fn() -> List<Twins>,
  detect: pure fn(Int, Int, Orientation) -> Detection?,
) -> List<Detection>? {
  // A turn reports a corner or scores one, which can happen once for each orientation.
  turns = 9 * segment_width * segments.size
  var queue = Queue.new(segments, terms), examiner = Examiner {}, reported = List<Detection>()

  // The first guess after a match is usually the next match, so it's scored alone. Then come ever
  // larger batches of those that might beat `bar`, which is the best that's been scored since.
  var batch = 0, bar: Detection? = none
  for _ in 0..=turns {
    if queue.chosen.is_full() { return reported }
    Entry { guess, segment } = queue.next() else return reported
    first = Spot { segment, k: guess.x - queue.segments[segment].x }
    if queue.segments[segment].hints[first.k].is_exact {
      // Only a wrong hint could bring this about.
      if queue.chosen.has_passed(guess.cost) { return none }
      queue.chosen.offer(Detection { ..guess, x: guess.x - queue.left, y: guess.y - queue.top })
      reported.push(guess)
      queue.enter(segment)
      (batch, bar) = (0, none)
      continue
    }

    if batch > 0 { queue.enter(segment) }
    (taken, spots) = if batch > 0 { queue.take_doubts(batch, bar) } else { ([segment], [first]) }
    earned = scores_per_match * reported.size
    if examiner.twins.is_empty() and examiner.work + spots.size > patience.without_twins + earned {
      examiner.twins = find_twins()
    }

    if not examiner.settle(edit queue.segments, spots, patience.in_all + earned, detect) {
      return none
    }

    for each in taken { queue.enter(each) }
    for spot in spots {
      if queue.segments[spot.segment].hints[spot.k].contenders == 0 { continue }
      found = queue.segments[spot.segment].guess(spot.k)
      if bar is some(other) and ranks_before(other, found) { continue }
      bar = found
    }

    batch = min(2 * batch + 1, largest_batch)
  }

  panic("each turn reports a corner or scores one")
}
