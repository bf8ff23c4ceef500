// The best leads in the whole grid, kept by the job that found them.
//
// Far more placements may qualify than can be reported, so a sweep keeps only a quota of leads. If
// those run out, the grid is swept again for the next best, apart from those suppressed by then.

import masks
import ../chosen { Chosen }
import ../numbers/gauge { Rank }
import ./lead { Lead, is_earlier }

pub type Leads {
  hauls: List<Haul>,
  // No lead has been left out unless it ranks above this.
  pub readonly ceiling: Int = -1,
  // The ranks to take the leads up to, in turn. The last is the ceiling.
  pub readonly rounds: List<Rank> = [],
}

// One job's leads.
type Haul {
  job: Size,
  // As the sweep gave them, grouped by round, with the first round's last.
  fresh: List<Lead> = [],
  // Those that have been tightened since.
  tightened: Heap<Lead> = Heap(),
  due: List<Lead> = [],
  // How many have been tightened.
  work: Size = 0,
}

// How many leads are sampled to judge the ranks of all.
const samples = 1024

// The jobs are put in a scattered order, so that the first few are a fair sample.
pub fn Leads.new(jobs: Size) -> Leads {
  var stride = jobs * 5 / 13 + 1

  // At worst it ends at `jobs + 1`, which has no factor in common with `jobs`.
  while stride <= jobs and stride.gcd(jobs) > 1 { stride += 1 }
  Leads { hauls: List.filled_by(jobs, i => Haul { job: i * stride % jobs }) }
}

// Gathers the next best leads, once all those up to the ceiling have been taken. Unless `may_cut`,
// it stops and returns false as soon as those within the limit seem to be more than the quota.
// sweep(job, ceiling) lists a job's leads that are above the old ceiling, and up to the one given.
pub fn Leads.refill(
  edit self,
  quota: F64,
  limit: Rank,
  may_cut: Bool,
  sweep: pure fn(Size, Rank) -> List<Lead>,
) -> Bool {
  claim if old @ceiling < limit { @ceiling > old @ceiling }

  // The jobs run in growing waves, each of which lowers the ceiling for the next. Early waves may
  // not be typical, so they keep more than their share.
  floor = replace(edit @ceiling, limit)
  var done = 0
  while done < @hauls.size {
    (end, ceiling) = (min(max(4, 4 * done), @hauls.size), Rank(@ceiling))
    @hauls[done..end].parallel_each((_, edit haul) => { haul.fresh = sweep(haul.job, ceiling) })
    done = end
    part = F64(done) / F64(@hauls.size)
    allowed = (quota * part.sqrt()).to_int_clamped(1)
    if not may_cut and @count() > min(allowed, (3.0 * quota * part).to_int_clamped(1)) {
      return false
    }

    if @count() <= allowed { continue }
    @cut_to(allowed, floor)
  }

  rounds = @plan_rounds()
  @hauls.parallel_each((_, edit haul) => group_by_round(edit haul.fresh, rounds))
  @rounds = rounds
  true
}

pub fn Leads.work(self) -> Size { @hauls.sum(haul => haul.work) }

fn Leads.count(self) -> Size { @hauls.sum(haul => haul.fresh.size) }

// Counts the leads that haven't been tightened yet, up to a round's rank.
pub fn Leads.count_up_to(self, rank: Rank) -> Size {
  @hauls.sum(haul => haul.fresh.size - haul.fresh.partition_point(lead => lead.rank > rank))
}

// Lowers the ceiling so that about this many leads are left, which is fewer than there are. They
// all rank above `floor`, and so does the new ceiling.
fn Leads.cut_to(edit self, allowed: Size, floor: Int) {
  claim @ceiling > floor

  count = @count()
  ranks = @sampled_ranks()
  ceiling = max(Int(ranks[ranks.size * allowed / count]), floor + 1)
  @hauls.parallel_each((_, edit haul) => {
    haul.fresh.retain(lead => lead.rank <= ceiling)
    haul.fresh.shrink_to_fit()
  })

  @ceiling = ceiling
}

fn Leads.sampled_ranks(self) -> List<Rank> {
  step = @count() / samples + 1
  var ranks = List<Rank>(), at = 0
  for haul in @hauls {
    list = haul.fresh[..]
    while at < list.size {
      ranks.push(list[at].rank)
      at += step
    }

    at -= list.size
  }

  ranks.sort()
  ranks
}

// Each round has a quarter more leads below it than the one before, so that few leads are followed
// just before a match would have suppressed them. The samples make for at most 27 rounds.
fn Leads.plan_rounds(self) -> List<Rank> {
  ranks = @sampled_ranks()
  least_step = 16 * ranks.size / max(@count(), 1)
  var rounds = List<Rank>(), at = least_step + 1
  while at < ranks.size {
    rounds.push(ranks[at])
    at += max(least_step, at / 4) + 1
  }

  rounds.push(Rank(@ceiling))
  rounds.dedup()
  rounds
}

// This is a counting sort, so it's quick, and leaves neighbors together.
simd fn group_by_round(edit leads: List<Lead>, rounds: [Rank]) {
  require rounds.size <= 32

  if leads.size < 2 { return }
  var ranks = [~Rank(0); 32], ends = [0; 33]
  for i, rank in rounds { ranks[i] = rank }
  numbers = leads.map(lead => u8(masks.bitmask_x32(i => ranks[i] < lead.rank).count_ones()))
  for number in numbers { ends[number] += 1 }
  for i in reverse 0..32 { ends[i] += ends[i + 1] }
  var grouped = List.filled(leads.size, leads[0])
  for i, number in numbers {
    ends[number] -= 1
    grouped[ends[number]] = leads[i]
  }

  leads = grouped
}

// Removes and returns the leads that are up to this rank once they're tightened, apart from those
// that are suppressed. `tighten` is given some scratch space.
pub fn Leads.take_up_to(
  edit self,
  rank: Rank,
  chosen: Chosen,
  tighten: pure fn(edit Lead, edit List<F32>),
) -> List<Lead> {
  @hauls.parallel_each((_, edit haul) => {
    while haul.tightened.peek() is some(best) and best.rank <= rank {
      var lead = best
      haul.tightened.pop(is_earlier)
      if lead.survives(chosen) { haul.due.push(lead) }
    }

    var scratch = List<F32>()
    while haul.fresh.last() is some(best) and best.rank <= rank {
      var lead = best
      _ = haul.fresh.pop()
      if not lead.survives(chosen) { continue }
      tighten(edit lead, edit scratch)
      haul.work += 1
      if lead.open == 0 { continue }
      if lead.rank <= rank { haul.due.push(lead) } else { haul.tightened.push(lead, is_earlier) }
    }
  })

  var due = List<Lead>()
  for edit haul in @hauls {
    due.extend(haul.due)
    haul.due.clear()
  }

  due
}
