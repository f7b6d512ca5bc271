// The report's text, which can only be added to. It also keeps track of what's been shown, for the
// proofs alone.
import ./mend { Slot }

pub type Page {
  pub readonly text: Text = "",
  pub readonly links: ProofOnly<List<Int>> = proof_only([]),
  pub readonly repairs: ProofOnly<List<Slot>> = proof_only([]),
}

pub fn Page.new() -> Page { Page {} }

pub fn Page.add(edit self, text: Str) { @text.add(text) }

// Starts the line that shows the record of a link, which is given by its number in the graph.
pub fn Page.add_link(edit self, link: ProofOnly<Int>, text: Str) {
  @text.add(text)
  @links = proof_only(@links + [link])
}

// Adds the line that says what supports a repaired link.
pub fn Page.add_repair(edit self, slot: ProofOnly<Slot>, line: Str) {
  @text.add(line)
  @repairs = proof_only(@repairs + [slot])
}

pub fn Page.into_text(take self) -> Text { take @text }
