// Counts each zone's requests since the last audition began, to tell which zones deserve the next.
import ./plan { ZoneCount }
import ./units { tally }

pub type Patience = u16 where it >= 1

pub type Stretch { pub readonly counts: List<Size>, total: Size = 0 }
  claim @total == @counts.sum()

pub fn Stretch.new(zones: ZoneCount) -> Stretch {
  claim result.counts.size == zones and every count in result.counts { count == 0 }

  Stretch { counts: List.filled(zones, 0) }
}

pub inline fn Stretch.count_request(edit self, zone: Size) {
  require zone < @counts.size
  claim @counts.size == old @counts.size and @counts.sum() == old @counts.sum() + 1
  claim every k, count in old @counts { @counts[k] == count + Int(k == zone) }

  tally(edit @counts[zone])
  tally(edit @total)
}

pub fn Stretch.restart(edit self) {
  claim @counts.size == old @counts.size and every count in @counts { count == 0 }

  @counts.fill(0)
  @total = 0
}

// Returns the first zone that keeps pace, going round in a circle that ends with zone `last`.
pub fn Stretch.next_in_line(self, last: Size, patience: Patience) -> Size {
  require last < @counts.size
  claim never panics
  claim @keeps_pace(result, patience)
  claim every k in 0..@counts.size {
    if @keeps_pace(k, patience) {
      if result > last { not last < k < result } else { result <= k <= last }
    }
  }

  // This is the least count that keeps pace. Multiplying each count instead could overflow.
  pace = @total.ceil_div(@counts.size).ceil_div(patience)
  prove every k, count in @counts { (count >= pace) == @keeps_pace(k, patience) }

  later = @counts[last + 1..].find_where(count => count >= pace).map(at => last + 1 + at)
  later else @counts.find_where(count => count >= pace) else panic("the busiest zone keeps pace")
}

pub spec fn Stretch.keeps_pace(self, zone: Int, patience: Int) -> Bool {
  0 <= zone < @counts.size and @counts[zone] * @counts.size * patience >= @counts.sum()
}
