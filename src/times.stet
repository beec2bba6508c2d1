// Times are whole microseconds inside the package, and Durations in its interface.

// A thousand years. The limit lets products of two times be added up over all cores in an i128.
pub const max_micros = 1000 * 366 * 24 * 3600 * 1_000_000

// An uptime, or the time between two of those. Only the meter sees the kernel's clock, and
// meter/timeline.stet converts it.
pub type Micros = Int where 0 <= it <= max_micros

// A stall is partial while some task waits, and is also total while no task does useful work.
pub type Extent = partial | total

// The time that was lost to one resource.
pub type Lost { pub readonly partial: Micros, pub readonly total: Micros }
  claim @total <= @partial

pub fn Lost.new(partial: Micros, total: Micros) -> Lost {
  proved require total <= partial

  Lost { partial, total }
}

pub const nothing_lost = Lost.new(0, 0)

pub fn Lost.plus(self, other: Lost) -> Lost {
  Lost.new(@partial + other.partial, @total + other.total)
}

pub spec fn Lost.micros(self, extent: Extent) -> Int {
  if extent is :partial { @partial } else { @total }
}
