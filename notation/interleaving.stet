// Decides where an update's new inline marks go among the old ones.
//
// Old marks keep the source's order, and new ones follow rendering's. This is more than a merge,
// since an author may write the marks at one offset in any order, and a new mark can then have a
// choice of positions. A new range opens early and closes late, so as not to cross an old one that
// it could enclose. Only a duplicate of an old span is treated otherwise.

import ./inline_spans { InlineSpan }
import ./placing { Step }

// A new step, which goes just before the old step at `position`, or last if there is none. An index
// is always a span's, and a position is always in the list of old steps.
type Insertion { step: Step, position: Int, is_pinned: Bool = false }

// Returns the steps of all the spans, in the order of writing. Outer spans have to come before
// inner ones, and duplicates have to be together, with the old ones first and in the source's
// order.
pub fn interleave(spans: [InlineSpan]) -> List<Step> {
  (old_steps, new_steps) = list_steps(spans)
  var insertions = insert_early(new_steps, old_steps, spans)
  pin_duplicates(edit insertions, old_steps, spans)
  close_late(edit insertions, old_steps, spans)
  insert_all(insertions, old_steps)
}

// Returns the old steps in the source's order, and the new ones in rendering's.
fn list_steps(spans: [InlineSpan]) -> (List<Step>, List<Step>) {
  var old_steps = List<Step>(), new_steps = List<Step>()
  for step in placing.schedule(spans.map(it => it.span)) {
    if spans[step.index].is_new() {
      new_steps.push(step)
    } else if step.event is :stands and spans[step.index].is_old_range() {
      // An empty range has both of its marks where rendering would have one cursor.
      old_steps.push(Step { ..step, event: :opens })
      old_steps.push(Step { ..step, event: :closes })
    } else {
      old_steps.push(step)
    }
  }

  old_steps.sort_by(step => {
    spans[step.index].old_mark(step.event)?.at else panic("an old step has a mark in the source")
  })

  (old_steps, new_steps)
}

// Whether rendering would write the old mark first. It would make a cursor of an empty range.
fn renders_before(old_step: Step, new_step: Step, spans: [InlineSpan]) -> Bool {
  is_empty = spans[old_step.index].span.is_empty()
  rendered = if is_empty { Step { ..old_step, event: :stands } } else { old_step }
  rendered.sort_key() < new_step.sort_key()
}

// Puts each new step before the first old one that rendering would write after it.
fn insert_early(new_steps: [Step], old_steps: [Step], spans: [InlineSpan]) -> List<Insertion> {
  var insertions = List<Insertion>(), position = 0
  for step in new_steps {
    while position < old_steps.size and renders_before(old_steps[position], step, spans) {
      position += 1
    }

    insertions.push(Insertion { step, position })
  }

  insertions
}

// No new span may begin before an old duplicate, or a later update would keep the wrong one. So a
// cursor that would is pinned just after the last old duplicate, and a range just inside it, where
// it can't change what any old `<|/>` closes.
fn pin_duplicates(edit insertions: [Insertion], old_steps: [Step], spans: [InlineSpan]) {
  originals = find_originals(old_steps, spans)
  var is_too_early = List.filled(spans.size, false)
  for edit insertion in insertions {
    Step { event, index, .. } = insertion.step
    original = originals[index] else continue
    if event is not :closes { is_too_early[index] = insertion.position <= original.first }
    if not is_too_early[index] { continue }

    insertion.is_pinned = true
    insertion.position = match event {
      :opens => original.first + 1
      :closes => original.last
      :stands => original.last + 1
    }
  }
}

// The positions of an old span's first and last steps. A cursor's two are the same.
type Original { first: Int, last: Int }

// Returns each span's original. An old span is its own, and a new one's is its last old duplicate.
fn find_originals(old_steps: [Step], spans: [InlineSpan]) -> List<Original?> {
  var originals: List<Original?> = List.filled(spans.size, none)
  for position, step in old_steps {
    first = originals[step.index]?.first else position
    originals[step.index] = Original { first, last: position }
  }

  for index in 1..spans.size {
    if spans[index].is_new() and spans[index].span == spans[index - 1].span {
      originals[index] = originals[index - 1]
    }
  }

  originals
}

// Moves each closing step past the last old one that rendering would write before it, but not past
// the next new step. That one may be moving too, so the loop runs backward, to settle it first.
fn close_late(edit insertions: [Insertion], old_steps: [Step], spans: [InlineSpan]) {
  var latest = old_steps.size, next_new = old_steps.size
  for edit insertion in reverse insertions {
    if insertion.is_pinned { continue }
    if insertion.step.event is :closes {
      while latest > 0 and not renders_before(old_steps[latest - 1], insertion.step, spans) {
        latest -= 1
      }

      insertion.position = min(latest, next_new)
    }

    next_new = insertion.position
  }
}

fn insert_all(take insertions: List<Insertion>, old_steps: [Step]) -> List<Step> {
  // The sort is stable, so the new steps at one position stay in rendering's order.
  insertions.sort_by(insertion => insertion.position)

  var steps = List<Step>(), done = 0
  for Insertion { step, position, .. } in insertions {
    steps.extend(old_steps[done..position])
    steps.push(step)
    done = position
  }

  steps + old_steps[done..]
}
