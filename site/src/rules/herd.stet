// A barn and its daily limits. A limit divides a group's need into two parts, which are then
// planned for as if each were a group: an allowance of any of its feeds, and a remainder of
// unlimited ones.
import ./barn { Barn, Weight, amount_at, given_to, has_more_stock, is_allowed }

// All three are by group, and `limited` is then by feed. A limit is the most that the whole group
// may eat in a day of its limited feeds together.
pub data Herd { barn: Barn, limited: List<List<Bool>>, limits: List<Weight> }
  where barn.bands.is_empty(),
    limits.size == barn.needs.size,
    limited.size == barn.needs.size,
    limited.all(row => row.size == barn.stocks.size)

// What a group is given of its limited feeds.
pub spec fn limited_in(herd: Herd, amounts: [List<Weight>], group: Int) -> Int {
  range_list(0, herd.barn.stocks.size).sum(feed => limited_at(herd, amounts, group, feed))
}

pub spec fn limited_at(herd: Herd, amounts: [List<Weight>], group: Int, feed: Int) -> Int {
  if herd.limited.get(group)?.get(feed) == true { amount_at(amounts, group, feed) } else { 0 }
}

// How much of what it's given a group may eat in so many days.
pub spec fn usable(herd: Herd, amounts: [List<Weight>], group: Int, days: Int) -> Int {
  given_to(herd.barn, amounts, group)
    - max(limited_in(herd, amounts, group) - days * herd.limits[group], 0)
}

pub spec fn feeds_within_limits(herd: Herd, amounts: [List<Weight>], days: Int) -> Bool {
  is_allowed(herd.barn, amounts)
    and every group, need in herd.barn.needs { usable(herd, amounts, group, days) >= days * need }
}

// Every group has at least so many hundredths of one day's need, within one day's limit.
pub spec fn gives_within_limits(herd: Herd, amounts: [List<Weight>], percent: Int) -> Bool {
  is_allowed(herd.barn, amounts) and every group, need in herd.barn.needs {
    100 * usable(herd, amounts, group, 1) >= percent * need
  }
}

// The same groups, ticks, marks and limits, and at least as much of each feed.
pub spec fn is_restocked(richer: Herd, herd: Herd) -> Bool {
  has_more_stock(richer.barn, herd.barn)
    and richer.limited == herd.limited
    and richer.limits == herd.limits
}

// A limit only matters if it's below the need, and is on a feed that the group may eat.
pub fn Herd.is_divided(self, group: Size) -> Bool {
  require group < @limits.size

  @limits[group] < @barn.needs[group]
    and any feed in 0..@barn.stocks.size { @barn.suits[group][feed] and @limited[group][feed] }
}

// What a group's allowance needs in a day.
pub fn Herd.allowance(self, group: Size) -> Weight {
  require group < @limits.size

  if @is_divided(group) { @limits[group] } else { 0 }
}

// A list that's by part has the remainders, and then the allowances, each in their groups' order.
// These three give the positions.
pub fn Herd.remainder_of(self, group: Size) -> Size {
  require group < @limits.size

  group
}

pub fn Herd.allowance_of(self, group: Size) -> Size {
  require group < @limits.size

  @limits.size + group
}

pub fn Herd.group_of(self, part: Size) -> Size {
  require part < 2 * @limits.size

  if part < @limits.size { part } else { part - @limits.size }
}

pub spec fn is_parts_of(parts: Barn, herd: Herd) -> Bool {
  has_feeds_of_parts(parts, herd)
    and parts.bands.is_empty()
    and every group in 0..herd.limits.size {
      parts.needs[herd.remainder_of(group)] == herd.barn.needs[group] - herd.allowance(group)
        and parts.needs[herd.allowance_of(group)] == herd.allowance(group)
    }
}

// A group that isn't divided is all remainder, which may then have any of its feeds.
pub spec fn has_feeds_of_parts(parts: Barn, herd: Herd) -> Bool {
  (barn, groups) = (herd.barn, herd.limits.size)
  parts.stocks == barn.stocks and parts.needs.size == 2 * groups and every group in 0..groups {
    every feed in 0..barn.stocks.size {
      parts.suits[herd.allowance_of(group)][feed] == barn.suits[group][feed]
        and parts.suits[herd.remainder_of(group)][feed]
          == (barn.suits[group][feed]
            and not (herd.is_divided(group) and herd.limited[group][feed]))
    }
  }
}

pub fn Herd.parts(self) -> Barn {
  claim is_parts_of(result, self)

  (groups, feeds) = (@limits.size, @barn.stocks.size)
  allowances = List<Weight>.filled_by(groups, group => @allowance(group))
  remainders = List<Weight>.filled_by(groups, group => @barn.needs[group] - allowances[group])
  unlimited = List.filled_by(groups, group => {
    is_divided = @is_divided(group)
    List.filled_by(feeds, feed => {
      @barn.suits[group][feed] and not (is_divided and @limited[group][feed])
    })
  })

  Barn { needs: remainders + allowances, stocks: @barn.stocks, suits: unlimited + @barn.suits }
}

// Says, of each group, whether either of its parts is chosen.
pub fn Herd.groups_with(self, parts: [Bool]) -> List<Bool> {
  require parts.size == 2 * @limits.size
  claim result.size == @limits.size
  claim every group, is_chosen in result {
    is_chosen == (parts[@remainder_of(group)] or parts[@allowance_of(group)])
  }

  List.filled_by(@limits.size, group => parts[@remainder_of(group)] or parts[@allowance_of(group)])
}
