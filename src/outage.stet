import ./sources { NodeId }
import ./timing { Ms }

// A time in which something is wrong with a node. It's written NODE@START+LENGTH, or NODE@START if
// it never ends.
pub data Outage { node: NodeId, start: Ms, length: Ms? = none }

pub fn Outage.covers(self, node: NodeId, now: Int) -> Bool {
  node == @node and @start <= now and (@length is not some(length) or now < @start + length)
}

fn parse_number(text: Str) -> Size? { Size.of(try text.parse_digits(10)) }

pub Outage is Shown {
  fn text(self) -> Text {
    if @length is some(length) { "{@node}@{@start}+{length}" } else { "{@node}@{@start}" }
  }
}

pub Outage is FromText {
  misfit = "must be NODE@START or NODE@START+LENGTH, in milliseconds, such as 2@7000+500"

  fn read(text: Str) -> Outage? {
    (node, some(times)) = text.cut('@') else return none
    (start, rest) = times.cut('+')
    length: Ms? = if rest is some(digits) { try parse_number(digits) } else { none }
    Outage { node: try parse_number(node), start: try parse_number(start), length }
  }
}
