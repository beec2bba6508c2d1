// Combines the cores' samples into one figure for the whole machine. It's their mean, weighted by
// how long each core was busy, so that idle cores can't hide a stalled one.

import ./times { Lost, Micros, nothing_lost }

pub type Blend { weight: i128 = 0, partial: i128 = 0, total: i128 = 0 }
  claim 0 <= @weight and 0 <= @total <= @partial

pub fn Blend.new() -> Blend { Blend {} }

pub fn Blend.add_core(edit self, lost: Lost, busy: Micros) {
  @weight += busy
  @partial += i128(lost.partial) * busy
  @total += i128(lost.total) * busy
}

pub fn Blend.mean(self) -> Lost {
  if @weight == 0 { return nothing_lost }
  Lost.new(Int(@partial / @weight), Int(@total / @weight))
}
