// Why and where a run was stopped before its end.
import ./block { Wreck }
import ./quantity { thousandths }
import ./units { Position }

pub type Reason = wrecked(Wreck) | catalog_full(slips: Size, crank: Position)

// `stroke` is the index of the last action to have begun moving the crank by that tick.
pub data Stop { reason: Reason, tick: Int, stroke: Size }

pub fn Reason.message(self) -> Text {
  match self {
    :wrecked(:too_fast) => "a block slid too fast for the machine to follow"
    :wrecked(:off_track) => "a block ran off the end of the track, which runs 1000km each way"
    :catalog_full(slips, crank) =>
      "the catalog is full at {slips} slips, with the crank at {thousandths(crank)} mm"
  }
}
