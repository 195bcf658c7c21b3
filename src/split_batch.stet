// Chooses which of a column's splits are tried in one pass, and how finely they cut.
part of split

// Sounds that correspond, such as mb and nj, are split together. The others are lined up with the
// lead, and if the batch has ties, with each other too.
data Batch { lead: Split, others: List<Split>, has_ties: Bool }

// Returns a batch for each split that may lead, with the best first.
//
// Ties are between the finest parts, so where there are any, every sound is cut straight into
// those. Otherwise a pass makes only a sound's own rule, and leaves those of its parts for the
// next.
fn possible_batches(found: [Split], splits: Splits) -> List<Batch> {
  finest = found.map(split => split.finest(splits)).sorted_by(split => split.rank())
  if have_ties(finest) { return finest.map(lead => tied_batch(lead, finest)) }

  leads = found.filter(split => split.parts.size >= found[0].parts.size)
  leads.map(lead => untied_batch(lead, found, splits))
}

fn tied_batch(lead: Split, finest: [Split]) -> Batch {
  Batch { lead, others: finest.filter(split => split != lead), has_ties: true }
}

// Other sounds are split into the lead's columns if they fit. But if the lead's parts will be split
// again, the others wait for that.
fn untied_batch(lead: Split, found: [Split], splits: Splits) -> Batch {
  is_finest = not lead.parts.any(part => splits.has(part))
  others =
    found.filter(split => is_finest and split != lead and split.parts.size <= lead.parts.size)
  Batch { lead, others, has_ties: false }
}

// Returns the one split that does all that this one and those of its parts would.
fn Split.finest(self, splits: Splits) -> Split {
  var parts = List<Text>(), head = 0
  for at, part in @parts {
    own = splits.get(part)?.finest(splits)
    if at == @head { head = parts.size + (own?.head else 0) }
    parts.append(own?.parts else [part])
  }

  Split { parts, head, has_brackets: @has_brackets }
}
