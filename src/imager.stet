// The rules of node 0. It's a holder like the others, and also runs the backward pass and the plan.
import ./backward { BackwardPass }
import ./holder { Holder }
import ./messages { Envelope, Outbox, Status, imager_id }
import ./plan { Plan }
import ./sources { NodeId }
import ./timing { Ms, Timing, consume_ms }

// The last that the imager heard from a helper, and the last that it told it.
data Contact { status_sent_at: Ms = 0, wanted: List<Size> = [] }

pub type Imager {
  pub readonly pass: BackwardPass,
  pub readonly holder: Holder,
  pub readonly forward_ms: Ms = 0,  // The time before the last step was ready to be consumed.
  pub readonly waiting_ms: Ms = 0,  // The time since then in which the next step wasn't ready.
  consuming_ms: Ms = 0,
  plan: Plan,
  contacts: Map<NodeId, Contact>,
  held: List<Size> = [],
  has_news: Bool = true,
}
  claim every method { @pass.steps == old @pass.steps }

pub fn Imager.new(steps: Size, slots: Size, helpers: [NodeId], timing: Timing) -> Imager {
  claim result.pass.steps == steps

  Imager {
    pass: BackwardPass(steps),
    holder: Holder(imager_id, slots, timing),
    plan: Plan(steps, slots, helpers),
    contacts: Map.of(helpers, helper => (helper, Contact {})),
  }
}

pub fn Imager.receive(edit self, take envelope: Envelope, now: Ms, edit out: Outbox) {
  if envelope.message is :status(status) {
    @hear(envelope.from, status)
  } else {
    @holder.receive(envelope, now, edit out)
  }
}

fn Imager.hear(edit self, helper: NodeId, status: Status) {
  edit contact = @contacts.get(helper) else panic("only a helper sends a status")
  if status.sent_at < contact.status_sent_at { return }
  contact.status_sent_at = status.sent_at
  @plan.note_held(helper, status.held)
  @has_news = true
}

// One millisecond in the life of the imager.
pub fn Imager.tick(edit self, now: Ms, edit out: Outbox) {
  if @pass.is_finished() { return }
  held = @holder.status(now).held
  if held != @held {
    @plan.note_held(imager_id, held)
    @held = held
    @has_news = true
  }

  if replace(edit @has_news, false) { @give_orders(now, edit out) }
  @work(edit out)
}

fn Imager.give_orders(edit self, now: Ms, edit out: Outbox) {
  @plan.update(@pass.next)
  @holder.obey(@plan.orders_for(imager_id, now), now, edit out)
  for helper, edit contact in @contacts {
    orders = @plan.orders_for(helper, now)
    if orders.wanted != contact.wanted {
      contact.wanted = orders.wanted
      out.send(imager_id, helper, :orders(orders))
    }
  }
}

// It has one processor, so it only rebuilds steps itself while it has none to consume.
fn Imager.work(edit self, edit out: Outbox) {
  require not @pass.is_finished()

  snapshot = @holder.snapshot(@pass.next) else {
    if @pass.next == @pass.steps { @forward_ms += 1 } else { @waiting_ms += 1 }
    @holder.work(edit out)
    return
  }

  @consuming_ms += 1
  if @consuming_ms == consume_ms {
    @pass.consume(snapshot)
    out.events.push(:consumed(snapshot.step))
    @consuming_ms = 0
    @has_news = true
  }
}
