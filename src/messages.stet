// All that the nodes say to each other. Orders and statuses give the whole picture and not a
// change, so a later one makes up for any that were lost or overtaken.
import ./snapshot { Snapshot }
import ./sources { NodeId, Source }
import ./timing { Ms }

// This node runs the backward pass and plans the snapshots. The others are its helpers.
pub const imager_id: NodeId = 0

// The slots of many nodes can add up to more than a Size.
pub type SlotCount = Int where it >= 0

pub data Location { step: Size, holder: NodeId }

pub data Orders {
  sent_at: Ms,
  wanted: List<Size>,  // The steps that the node should hold, and no others.
  // The finished snapshots that it can build them from. All the nodes share one list.
  known: Frozen<List<Location>>,
}

pub data Status {
  sent_at: Ms,
  ordered_at: Ms,            // When the orders that it's following were sent.
  held: List<Size>,          // The wanted steps that it has finished.
  stalled_on: List<NodeId>,  // The holders that it has waited too long for a snapshot from.
}

pub type Message = orders(Orders) | status(Status) | fetch(step: Size) | snapshot(Snapshot)

pub data Envelope { from: NodeId, to: NodeId, message: Message }

// Why the snapshots were respaced, as the imager saw it.
pub table Cause | text: Str {
  silent        | "went silent"
  restarted     | "lost its snapshots"
  stalled       | "had a transfer stall"
  returned      | "is back"
}

// `kept` snapshots remain, and there are `slots` to space them in.
pub data Respacing { node: NodeId, cause: Cause, next_step: Size, kept: Size, slots: SlotCount }

// What a node tells the user. No other node sees these.
pub type Event =
  | rebuilding(node: NodeId, target: Size, source: Source)
  | consumed(step: Size)
  | respaced(Respacing)
  | gave_up(to_go: Size)

// A node's only way to affect anything outside itself.
pub data Outbox {
  envelopes: List<Envelope> = [],
  events: List<Event> = [],
  steps_computed: Size = 0,
}

pub fn Outbox.send(edit self, from: NodeId, to: NodeId, take message: Message) {
  @envelopes.push(Envelope { from, to, message })
}
