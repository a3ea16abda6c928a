// Which helpers the imager relies on. It can't tell a crash from a bad link, so it benches a helper
// that lets it down, and tries it again later. Each time, the bench lasts twice as long, so that an
// unreliable helper can't keep the imager from finishing.
import ./messages { imager_id }
import ./sources { NodeId }
import ./timing { Ms, Timing }

data Member {
  heard_at: Ms = 0,
  status_sent_at: Ms = 0,
  benched_until: Ms? = none,
  strikes: Size = 0,
}

pub type Roster { timing: Timing, members: Map<NodeId, Member> }
  claim not @members.has(imager_id)

pub fn Roster.new(helpers: [NodeId], timing: Timing) -> Roster {
  proved require not helpers.has(imager_id)

  Roster { timing, members: Map.of(helpers, helper => (helper, Member {})) }
}

fn Roster.member(self, helper: NodeId) -> edit Member {
  @members.get(helper) else panic("node {helper} isn't a helper")
}

// How often it has been benched since it last delivered a snapshot to the imager.
pub spec fn Roster.strikes(self, helper: NodeId) -> Int { @members.get(helper)?.strikes else 0 }

pub spec fn Roster.forgives_nobody(self, before: Roster) -> Bool {
  every helper: NodeId { @strikes(helper) >= before.strikes(helper) }
}

pub spec fn Roster.has_active(self, node: NodeId) -> Bool {
  @members.get(node) is some(member) and member.benched_until is none
}

// No active helper has been silent for more than six heartbeats.
pub spec fn Roster.is_fresh(self, now: Ms) -> Bool {
  every _, member in @members {
    member.benched_until is not none or now - member.heard_at <= 6 * (4 * @timing.latency + 20)
  }
}

pub fn Roster.is_active(self, helper: NodeId) -> Bool { @member(helper).benched_until is none }

pub fn Roster.active(self) -> List<NodeId> {
  claim every node: NodeId { result.has(node) == @has_active(node) }
  claim result.all_distinct(node => node)

  @members.keys().filter(helper => @is_active(helper))
}

// Returns false for a status that a later one has overtaken.
pub fn Roster.hear(edit self, helper: NodeId, sent_at: Ms, now: Ms) -> Bool {
  edit member = @member(helper)
  if sent_at < member.status_sent_at { return false }
  member.status_sent_at = sent_at
  member.heard_at = now
  true
}

// An active helper that hasn't been heard from for too long.
pub fn Roster.find_silent(self, now: Ms) -> NodeId? {
  claim if result is none { @is_fresh(now) }
  claim if result is some(helper) { @has_active(helper) }

  for helper, member in @members {
    if member.benched_until is none and now - member.heard_at > @timing.patience() { return helper }
  }

  none
}

pub fn Roster.bench(edit self, helper: NodeId, now: Ms) {
  first_bench = 4 * @timing.patience()
  edit member = @member(helper)
  member.benched_until = now + first_bench * 2.pow(member.strikes)
  member.strikes += 1
}

// Call this on hearing from a helper. Returns true if that ends its time on the bench.
pub fn Roster.readmit(edit self, helper: NodeId, now: Ms) -> Bool {
  edit member = @member(helper)
  if member.benched_until is not some(until) or now < until { return false }
  member.benched_until = none
  true
}

// A helper that delivers a step has made itself useful again.
pub fn Roster.forgive(edit self, helper: NodeId) { @member(helper).strikes = 0 }
