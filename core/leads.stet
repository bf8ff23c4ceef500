// The best leads in the whole grid, kept by the job that found them.
//
// Far more placements may qualify than can be reported, so a sweep keeps only a quota of leads. If
// those run out, the grid is swept again for the next best, apart from those suppressed by then.

import parallel
import ./gauge { Rank }
import ./lead { Lead }

pub type Leads {
  // Each job's leads, with the best last.
  lists: List<List<Lead>>,
  // No lead was left out unless it ranks above this.
  pub readonly ceiling: Rank,
}

// How many leads are sampled to judge the ranks of all.
const samples = 1024

// sweep(job, ceiling) lists a job's leads, up to that rank.
pub fn Leads.gather(
  jobs: Size,
  quota: Size,
  limit: Rank,
  sweep: pure fn(Size, Rank) -> List<Lead>,
) -> Leads {
  // The jobs run in a scattered order, and in growing waves, each of which lowers the ceiling for
  // the next. Early waves may not be typical, so they keep more than their share.
  var stride = jobs * 5 / 13 + 1
  while stride.gcd(jobs) > 1 { stride += 1 }
  var leads = Leads { lists: [], ceiling: limit }
  while leads.lists.size < jobs {
    (done, ceiling) = (leads.lists.size, leads.ceiling)
    wave = min(max(4, 3 * done), jobs - done)
    leads.lists.append(parallel.filled_by(wave, i => sweep((done + i) * stride % jobs, ceiling)))
    allowed = F64(quota) * (F64(done + wave) / F64(jobs)).sqrt()
    leads.cut_to(allowed.to_int_clamped(1))
  }

  leads.lists.parallel_each((_, edit list) => list.sort_by_int(lead => -Int(lead.rank)))
  leads
}

fn Leads.count(self) -> Size { @lists.sum(list => list.size) }

// Lowers the ceiling so that about this many leads are left.
fn Leads.cut_to(edit self, allowed: Size) {
  count = @count()
  if count <= allowed { return }
  ranks = @sampled_ranks()
  ceiling = ranks[ranks.size * allowed / count]
  @lists.parallel_each((_, edit list) => {
    list.retain(lead => lead.rank <= ceiling)
    list.shrink_to_fit()
  })

  @ceiling = ceiling
}

fn Leads.sampled_ranks(self) -> List<Rank> {
  step = @count() / samples + 1
  var ranks = List<Rank>(), at = 0
  for list in @lists {
    while at < list.size {
      ranks.push(list[at].rank)
      at += step
    }

    at -= list.size
  }

  ranks.sort()
  ranks
}

// Returns rising ranks that end at the ceiling. Each has a quarter more leads below it than the one
// before, so that few leads are followed just before a match would have suppressed them.
pub fn Leads.rounds(self) -> List<Rank> {
  ranks = @sampled_ranks()
  least_step = 16 * ranks.size / max(@count(), 1) + 1
  var rounds = List<Rank>(), at = least_step
  while at < ranks.size {
    rounds.push(ranks[at])
    at += max(least_step, at / 4)
  }

  rounds.push(@ceiling)
  rounds.dedup()
  rounds
}

// Removes the leads up to this rank, and returns those that `keep` accepts. Those of one job stay
// together.
pub fn Leads.take_up_to(edit self, rank: Rank, keep: pure fn(edit Lead) -> Bool) -> List<Lead> {
  var taken = List.filled(@lists.size, List<Lead>())
  edit lists = @lists[..]
  parallel.each_index(lists.size, i => {
    edit list = lists[i]
    edit kept = taken[i]
    while list.last() is some(best) and best.rank <= rank {
      var lead = best
      _ = list.pop()
      if keep(edit lead) { kept.push(lead) }
    }

    kept.sort_by_int(lead => Int(lead.y) / 16 * (1 << 32) + Int(lead.x))
  })

  taken.flatten()
}
