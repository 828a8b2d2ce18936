// The hosts that a message mentions, each once, in the order that they first appear.
import ./host { Host }
import ./inert { Line }
import ./mentions

// The list is held until the message ends, so it needs a limit.
pub const max_hosts = 50_000

pub type HostList {
  pub readonly hosts: Set<Host> = Set(),
  pub readonly has_overflowed: Bool = false,
}
  claim @hosts.size <= max_hosts

pub fn HostList.new() -> HostList { HostList {} }

pub fn HostList.add(edit self, name: Host) {
  // No host is left out without the list saying so.
  claim @hosts.has(name) or @has_overflowed

  if @hosts.size < max_hosts {
    @hosts.add(name)
  } else if not @hosts.has(name) {
    @has_overflowed = true
  }
}

pub fn HostList.add_all(edit self, names: Set<Host>) {
  claim @covers(names)

  for name in names { @add(name) }
}

pub spec fn HostList.covers(self, names: Set<Host>) -> Bool {
  every name in names { @hosts.has(name) or @has_overflowed }
}

pub fn HostList.add_from_prose(edit self, line: Str) {
  mentions.find_in_prose(line, (name, role) => if role is not :decoy { @add(name) })
}

pub fn HostList.write(self, edit output: inert.Output) {
  claim (old output.lines).is_prefix_of(output.lines)

  // Each host gets a line.
  claim every name in @hosts {
    output.lines[old output.lines.size..].has(Line { kind: :plain, text: name })
  }

  for name in @hosts { output.add_line(:plain, name) }
  if @has_overflowed {
    output.add_line(:note, "Only the first {max_hosts} hosts are listed")
  }
}
