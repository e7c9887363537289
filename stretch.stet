// Counts each zone's requests since the last trial began, to tell which zones deserve the next.
import ./plan { ZoneCount }
import ./units { tally }

pub type Patience = u16 where it >= 1

pub type Stretch { pub readonly counts: List<Size>, total: Size = 0 }
  claim @total == @counts.sum()

pub fn Stretch.new(zones: ZoneCount) -> Stretch { Stretch { counts: List.filled(zones, 0) } }

pub inline fn Stretch.count_request(edit self, zone: Size) {
  tally(edit @counts[zone])
  tally(edit @total)
}

pub fn Stretch.restart(edit self) {
  @counts.fill(0)
  @total = 0
}

// Returns the first zone that keeps pace, going round in a circle that ends with zone `last`.
pub fn Stretch.next_in_line(self, last: Size, patience: Patience) -> Size {
  require last < @counts.size

  // This is the least count that keeps pace. Multiplying each count instead could overflow.
  pace = @total.ceil_div(@counts.size).ceil_div(patience)
  later = @counts[last + 1..].find_where(count => count >= pace).map(at => last + 1 + at)
  later else @counts.find_where(count => count >= pace) else panic("the busiest zone keeps pace")
}
