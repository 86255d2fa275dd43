// Why and where a run was stopped before its end.
import ./block { Wreck }

pub type Reason = wrecked(Wreck)

// `stroke` is the index of the last action to have begun turning the crank by that tick.
pub data Stop { reason: Reason, tick: Int, stroke: Size }
