// Reads a trench as a crew would. They can't tell slips apart unless a thick enough bed lies
// between them, and they miss an offset that's too small.
import ./catalog { Slip }
import ./exhibit { Resolution, Trench }
import ./ground { Micrometres }
import ./recurrence { Figures }
import ./units { Ticks }

// One of a trench's slips. `slip` is its number in the catalog, which counts from 1.
pub data Rupture { slip: Int, tick: Int, level: Micrometres, distance: Int }

// The ruptures in `start..end`, which look like one. `total` includes all of the younger groups.
pub data Group { start: Size, end: Size, offset: Int, total: Int, is_event: Bool }

pub data Reading {
  ruptures: List<Rupture>,  // from the oldest
  groups: List<Group>,      // from the youngest
}

// `levels` has one for each slip in the catalog.
pub fn read(trench: Trench, slips: [Slip], levels: [Micrometres]) -> Reading {
  require levels.size == slips.size

  ruptures = ruptures_at(trench.block, slips, levels)
  Reading { groups: groups_of(ruptures, trench.bed, trench.sees), ruptures }
}

pub fn Reading.what_happened(self, script_end: Ticks) -> Figures {
  offset = @ruptures.sum(rupture => rupture.distance)
  recurrence.figures(@ruptures.map(rupture => rupture.tick), offset, script_end)
}

// The crew dates an event by its last slip.
pub fn Reading.what_shows(self, script_end: Ticks) -> Figures {
  events = @groups.filter(group => group.is_event).reversed()
  ticks = events.map(event => @ruptures[event.end - 1].tick)
  recurrence.figures(ticks, events.sum(event => event.offset), script_end)
}

fn ruptures_at(block: Size, slips: [Slip], levels: [Micrometres]) -> List<Rupture> {
  require levels.size == slips.size

  var ruptures = List<Rupture>()
  for i, slip in slips {
    movement = slip.movements.first_where(movement => movement.block == block) else continue
    ruptures.push(Rupture {
      slip: i + 1,
      tick: slip.onset.tick,
      level: levels[i],
      distance: movement.distance,
    })
  }

  ruptures
}

fn groups_of(ruptures: [Rupture], bed: Resolution, sees: Resolution) -> List<Group> {
  var groups = List<Group>(), end = ruptures.size, total = 0
  for start in reverse 0..ruptures.size {
    if start > 0 and ruptures[start].level - ruptures[start - 1].level < bed { continue }
    offset = ruptures[start..end].sum(rupture => rupture.distance)
    total += offset
    groups.push(Group { start, end, offset, total, is_event: offset.abs() >= sees })
    end = start
  }

  groups
}
