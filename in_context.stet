// Finds what's wrong with one part's tokens, as if the rest of the text came back untouched.
import ./marks { Slot }
import ./problems { Problem }

// The part has the slots `start..end`, and `order` has the index of each of those that came back.
//
// Of the other slots, only the partners of the part's own can be involved in a problem. The rest
// are left out, so the time doesn't depend on how long the text is, or how deep the part is in it.
pub fn audit(
  slots: [Slot],
  openers: [Size?],
  start: Size,
  end: Size,
  order: [Size],
) -> List<Problem> {
  before =
    openers[start..end].filter_map(opener => opener).filter(opener => opener < start).sorted()
  after = slots[start..end].filter_map(slot => slot.closer).filter(closer => closer >= end).sorted()
  involved = before + List.filled_by(end - start, at => Size(start + at)) + after

  renumbered = involved.map(index => {
    Slot {
      ..slots[index],
      closer: slots[index].closer.map(closer => position_in(involved, closer)),
    }
  })

  problems.audit(renumbered, (before + order + after).map(index => position_in(involved, index)))
}

fn position_in(sorted: [Size], index: Size) -> Size {
  sorted.partition_point(other => other < index)
}
