fn head(role: Role?) -> Node? {
  list = try role
  Node { record: Record { kind: list.owner, address: 0 }, role: list }
}

fn likely(is_current: Bool?, links: Role?, home: Role?, word: StateWord?) -> State {
  Witnesses { is_current, links: head(links), home: head(home), word }.likely_state()
}

test likely {
  none, none, none, none                 => :unknown
  false, none, none, none                => :unknown
  true, :sleeping, :sleeping, :sleeping  => :running
  false, :ready, :ready, :running        => :ready
  none, :ready, :ready, :running         => :running
  none, :ready, none, :ready             => :ready
  none, :ready, none, none               => :runnable
  none, none, none, :waiting             => :waiting
  false, :ready, :sleeping, :sleeping    => :sleeping
  false, :sleeping, :ready, :sleeping    => :sleeping
  false, :suspended, :sleeping, :waiting => :suspended
  false, none, :sleeping, :waiting       => :sleeping
}

test "the kernel is evidence for a ready task whose own word doesn't say so" {
  stale = Witnesses { is_current: false, links: none, home: none, word: :running }
  expect stale.behind(stale.likely_state()) == ["kernel"]
  expect Witnesses { ..stale, word: :ready }.behind(:ready) == ["state"]
}
