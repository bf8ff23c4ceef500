import ./grid { Rect }
import ./suppression { Spacing, select }

// Has a score for just these placements of a 3 by 3 template.
data FakeViewer { detections: List<Detection> }

fn FakeViewer.at(self, x: Int, y: Int) -> Glimpse {
  found = @detections.first_where(each => (each.x, each.y) == (x, y))
  Glimpse { cost: found?.cost else F64.nan(), seen: 9 - Int(found?.unseen else 0) }
}

FakeViewer is Viewer {
  spec fn sees(self, _x: Int, _y: Int, _orientation: Orientation, _cost: F64, _seen: Int) -> Bool {
    true
  }

  fn perfect_cost(self) -> F64 { 0.0 }

  fn sift(self, x: Int, y: Int, _orientation: Orientation, bar: Bar) -> u16 {
    masks.bitmask_x16(
      lane => @at(x + lane, y).cost <= bar.cost and @at(x + lane, y).seen >= bar.seen
    )
  }

  fn glimpse(self, x: Int, y: Int, _orientation: Orientation) -> Glimpse { @at(x, y) }
}

fn best_two(whole: [Detection], take partly_seen: List<Detection>) -> List<Detection> {
  core = Rect { x: 0, y: 0, width: 3, height: 3 }
  spacing = Spacing { width: 3, height: 3, core, max_overlap: 0 }
  terms = Terms {
    width: 30,
    height: 60,
    spacing,
    orientations: [:upright],
    max_cost: 9.0,
    max_matches: 2,
  }

  run(
    FakeViewer { detections: partly_seen },
    terms,
    Share.new(9, 50),
    _ => {},
    rivals => {
      var all = whole + rivals
      select(edit all, spacing, 2)
    },
  )
}

fn at(x: Int, y: Int, cost: F64, unseen: u32 = 1) -> Detection {
  Detection { cost, x, y, orientation: :upright, unseen }
}

test "the scan is repeated if a whole match suppresses every rival before the cutoff" {
  (best, poor) = (at(5, 5, 1.0, unseen: 0), at(25, 25, 8.0, unseen: 0))
  around = [at(3, 3, 2.0), at(7, 3, 2.0), at(3, 7, 2.0), at(7, 7, 2.0)]
  next = at(15, each(0..20), 3.0)
  expect best_two([best], around + [next]) == [best, next]
  expect best_two([best, poor], around + [next]) == [best, next]
}

test "perfect rivals tie by what they see and then by row, whatever order they're scanned in" {
  var column = List.filled_by(20, i => at(0, 3 * i, 0.0, unseen: 2))
  fuller = each(1..20)
  column[fuller].unseen = 1
  expect best_two([], column) == [column[fuller], column[0]]
}
