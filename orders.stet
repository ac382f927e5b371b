// What the library tells the daemon.

import ./inputs { Span }
import ./needs { Need }
import ./plans { Plan, Substitute }

pub type RunId = u64

pub data Run {
  id: RunId,
  plan: Plan,
  began: Moment,
  // The computing time that was thrown away by starting over, once or more, to get to this run.
  discarded: Duration,
}

pub fn Run.starting_hour(self) -> Moment { @plan.starting_hour() }

pub type Reason =
  | better_inputs
  | overran
  | displaced  // Its computer is gone, or is wanted for a forecast that ranks higher.

pub data Cancellation { run: RunId, reason: Reason }

pub type Order = start(Run) | cancel(Cancellation)

// An order to publish a run's output, in place of any earlier forecast for its period.
pub data Publication { run: RunId, plan: Plan, substitutes: List<Substitute> }

pub type Activity =
  | blocked(Need)    // It can't start until an input arrives for this need.
  | waiting(Moment)  // It will start then, unless the inputs change or it's queued.
  | running(RunId)
  | settled       // It's published, no request stands, and nothing is worth a rerun.
  | out_of_time   // A run has failed, and the forecast will close before it can be tried again.
  | queued(Size)  // It only lacks a computer. This is its place in the queue, from 1.

// How an open forecast stands, once the orders are carried out.
pub data Outlook {
  period: Span,
  due: Moment,
  is_published: Bool,
  // It's due, and nothing has been published. Someone should be told.
  is_overdue: Bool,
  activity: Activity,
}

pub fn Outlook.starting_hour(self) -> Moment { @period.from }

pub data Decision {
  // Each is given only once. Carry them out in this order.
  orders: List<Order>,
  outlooks: List<Outlook>,
  // When to decide again, if there's nothing to report before then.
  wake_at: Moment,
}
