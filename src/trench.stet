// A trench, and what a crew finds in it. They can't tell slips apart unless a thick enough bed lies
// between them, and they miss an offset that's too small.
import ./catalog { Movement, Slip, is_tidy, moved, total_moved }
import ./exhibit { Exhibit }
import ./ground { Micrometres }
import ./machine
import ./recurrence { Figures }
import ./units { Ticks, metre, millimetre }

// The finest detail that a crew can make out in a trench.
pub const max_resolution = 1000 * metre
pub type Resolution = Int where 0 <= it <= max_resolution

pub data Trench {
  block: Size,
  thinnest_bed: Resolution = millimetre,  // that the crew can tell
  sees: Resolution = millimetre,          // the smallest offset that they notice
}

// One of a trench's slips. `slip` is its number in the catalog, which counts from 1.
pub data Rupture { slip: Int, tick: Int, distance: Int }

// The ruptures in `start..end`, which look like one. `total` includes all of the younger groups.
pub data Group { start: Size, end: Size, offset: Int, total: Int, is_event: Bool }

pub data Findings {
  ruptures: List<Rupture>,    // from the oldest
  levels: List<Micrometres>,  // one for each rupture
  groups: List<Group>,        // from the youngest
}

// `levels` has one for each slip in the catalog.
pub fn Trench.findings(self, slips: [Slip], levels: [Micrometres]) -> Findings {
  require levels.size == slips.size
  claim are_ruptures(result.ruptures, @block, slips)
  claim result.levels.size == result.ruptures.size
    and every i, rupture in result.ruptures { levels.get(rupture.slip - 1) == result.levels[i] }

  // Each of the trench's slips is in exactly one group, and the groups follow the rules.
  claim covers(result.groups, 0, result.ruptures.size)
  claim every i in 0..result.ruptures.size {
    result.groups.count(group => group.start <= i < group.end) == 1
  }

  claim every group in result.groups {
    is_group(group, result.ruptures, result.levels, @thinnest_bed, @sees)
  }

  // The last total is all that the catalog has for this block.
  claim if is_listed_once(slips) { last_total(result.groups) == total_moved(slips, @block) }

  ruptures = ruptures_at(@block, slips)
  own_levels = ruptures.map(rupture => levels[rupture.slip - 1])
  groups = groups_of(ruptures, own_levels, @thinnest_bed, @sees)
  Findings { ruptures, levels: own_levels, groups }
}

pub fn Findings.what_happened(self, script_end: Ticks) -> Figures {
  offset = @ruptures.sum(rupture => rupture.distance)
  recurrence.figures(@ruptures.map(rupture => rupture.tick), offset, script_end)
}

// The crew dates an event by its last slip.
pub fn Findings.what_shows(self, script_end: Ticks) -> Figures {
  events = @groups.filter(group => group.is_event).reversed()
  ticks = events.map(event => @ruptures[event.end - 1].tick)
  recurrence.figures(ticks, events.sum(event => event.offset), script_end)
}

// Returns the slips that moved a block, from the oldest. Both the log and the wall begin with
// these.
pub fn ruptures_at(block: Size, slips: [Slip]) -> List<Rupture> {
  claim are_ruptures(result, block, slips)
  claim if is_listed_once(slips) { offset_of(result) == total_moved(slips, block) }

  var ruptures = List<Rupture>()
  for i, slip in slips {
    invariant are_ruptures(ruptures, block, slips[..i])
    invariant if is_listed_once(slips) { offset_of(ruptures) == total_moved(slips[..i], block) }

    movement = slip.movements.first_where(movement => movement.block == block) else continue
    ruptures.push(Rupture { slip: i + 1, tick: slip.onset.tick, distance: movement.distance })
  }

  ruptures
}

fn groups_of(
  ruptures: [Rupture],
  levels: [Micrometres],
  thinnest_bed: Resolution,
  sees: Resolution,
) -> List<Group> {
  require levels.size == ruptures.size
  claim covers(result, 0, ruptures.size)
  claim every i in 0..ruptures.size { result.count(group => group.start <= i < group.end) == 1 }
  claim every group in result { is_group(group, ruptures, levels, thinnest_bed, sees) }
  claim last_total(result) == offset_of(ruptures)

  var groups = List<Group>(), end = ruptures.size, total = 0
  for start in reverse 0..ruptures.size {
    invariant start <= end <= ruptures.size and (start > 0 or end == 0)
    invariant every i in start..end { joins(levels, i, thinnest_bed) }
    invariant total == last_total(groups) == offset_of(ruptures[end..])
    invariant covers(groups, end, ruptures.size)
    invariant every i in 0..ruptures.size {
      groups.count(group => group.start <= i < group.end) == Int(i >= end)
    }

    if start > 0 and levels[start] - levels[start - 1] < thinnest_bed { continue }
    offset = ruptures[start..end].sum(rupture => rupture.distance)
    total += offset
    groups.push(Group { start, end, offset, total, is_event: offset.abs() >= sees })
    end = start
  }

  groups
}

// Whatever the crew can make out, a log's last total is where the run left the block.
pub proof fn no_offset_is_lost(exhibit: Exhibit, trench: Trench, levels: [Micrometres]) {
  require exhibit.is_placed(), exhibit.trenches.has(trench)
  claim if machine.run(exhibit) returns outcome and levels.size == outcome.slips.size {
    last_total(trench.findings(outcome.slips, levels).groups) == outcome.offsets[trench.block]
  }
}

// Whether these are all of the slips that list the block, in order, and just as the catalog has
// them.
spec fn are_ruptures(ruptures: [Rupture], block: Int, slips: [Slip]) -> Bool {
  ruptures.size == slips.count(slip => slip.movements.any(movement => movement.block == block))
    and (every i in 1..ruptures.size { ruptures[i - 1].slip < ruptures[i].slip })
    and every rupture in ruptures {
      slips.get(rupture.slip - 1) is some(slip)
        and rupture.tick == slip.onset.tick
        and any movement in slip.movements {
          movement.block == block and movement.distance == rupture.distance
        }
    }
}

// Whether no slip lists a block twice.
spec fn is_listed_once(slips: [Slip]) -> Bool {
  every slip in slips { is_tidy(slip.movements, Int.max_value()) }
}

spec fn offset_of(ruptures: [Rupture]) -> Int { ruptures.sum(rupture => rupture.distance) }

spec fn last_total(groups: [Group]) -> Int { groups.last()?.total else 0 }

// Whether the groups take up the ruptures in `start..end`, from the youngest down.
spec fn covers(groups: [Group], start: Int, end: Int) -> Bool {
  if groups.is_empty() { return start == end }
  groups[0].end == end
    and groups[groups.size - 1].start == start
    and every i in 1..groups.size { groups[i].end == groups[i - 1].start }
}

// Whether rupture i joins the group of the one before.
spec fn joins(levels: [Micrometres], i: Int, thinnest_bed: Int) -> Bool {
  0 < i < levels.size and levels[i] < levels[i - 1] + thinnest_bed
}

spec fn is_group(
  group: Group,
  ruptures: [Rupture],
  levels: [Micrometres],
  thinnest_bed: Int,
  sees: Int,
) -> Bool {
  group.start < group.end <= ruptures.size
    and not joins(levels, group.start, thinnest_bed)
    and (every i in group.start + 1..group.end { joins(levels, i, thinnest_bed) })
    and group.offset == offset_of(ruptures[group.start..group.end])
    and group.total == offset_of(ruptures[group.start..])
    and group.is_event == not (-sees < group.offset < sees)
}
