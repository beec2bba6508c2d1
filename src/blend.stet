// Combines the cores' samples into one figure for the whole machine. The share of the cores' busy
// time that was stalled is applied to the time in which any was busy. So idle cores can't hide a
// stall, even one that moves from core to core.

import ./times { Lost, Micros, nothing_lost }

// Each field is a sum over the cores.
pub type Blend { busy: i128 = 0, partial: i128 = 0, total: i128 = 0 }
  claim 0 <= @busy and 0 <= @total <= @partial

pub fn Blend.new() -> Blend { Blend {} }

pub fn Blend.add_core(edit self, lost: Lost, busy: Micros) {
  @busy += busy
  @partial += lost.partial
  @total += lost.total
}

pub fn Blend.lost_in(self, any_busy: Micros) -> Lost {
  if @busy == 0 { return nothing_lost }
  Lost.new(Int(@partial * any_busy / @busy), Int(@total * any_busy / @busy))
}
