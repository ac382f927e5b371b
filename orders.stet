// What the library tells the daemon.

import ./inputs { Span }
import ./needs { Need }
import ./plans { Plan }

pub type RunId = u64

pub data Run { id: RunId, plan: Plan, began: Moment }

pub type Order = start(Run)

pub type Activity =
  | blocked(Need)    // It can't start until an input arrives for this need.
  | waiting(Moment)  // It will start then, unless the inputs change.
  | running(RunId)

// How an open forecast stands, once the orders are carried out.
pub data Outlook { period: Span, due: Moment, activity: Activity }

pub data Decision {
  // Each is given only once. Carry them out in this order.
  orders: List<Order>,
  outlooks: List<Outlook>,
  // When to decide again, if there's nothing to report before then.
  wake_at: Moment,
}
