// Mends the checksums that an edit would spoil.
//
// A checksum is made right in two ways. Refreshing, in `replay`, is for one that covers a change.
// It happens each time that the file is worked out, and nothing is kept of it. Mending is for one
// whose last change an edit takes back. That's no longer refreshed, so whatever had been entered
// under it would show. If it was right on opening and hasn't moved, it's given its opened value,
// which is kept in the edit, and is undone and redone with it.
part of document

// Returns an edit as it would be kept, and what it would make of the file. A checksum that it would
// spoil is given its opened value as part of it.
fn Document.mend_and_replay(self, change: Edit) -> (Edit, Version) {
  spec placed =
    placement.place(@layout.value, all_data(@opened.value, @edits + [Frozen.of(change)]))
  claim @is_mended(result.0, change, placed) and identical(result.1.placement, placed)
  claim is_patch(@opened.value, @edits + [Frozen.of(result.0)], result.1)
  claim result.1.has_layers(@layout.value, @opened.value, @edits + [Frozen.of(result.0)])
  claim result.1.is_laid_out(@layout.value)
  claim if @is_retyped_by(change) { result.1.bytes == @current.bytes }
  claim every value in result.1.given { result.0.given.value.has(value) }
  claim change.is_data or identical(result.1.placement, @current.placement)
  claim every value in change.given.value {
    result.1.placement.checksum_in(@layout.value, value.span) != value.checksum
      or result.1.given.has(value)
  }

  claim identical(result.1, replay(@layout.value, @opened.value, @edits + [Frozen.of(result.0)]))
  claim every each in result.1.placement.checksums {
    each.holds(result.1.bytes) or not @must_be_right(each, result.1, @current.bytes)
  }

  proof value_is_not_data(@opened.value, @edits, change)

  // Mending one checksum can take the last change out of another's range, so that takes a turn too.
  var last = change
  loop {
    invariant @is_mended(last, change, placed)
    invariant last == change or not @is_retyped_by(change)

    next = replay(@layout.value, @opened.value, copy @edits + [Frozen.of(last)])
    proof same_data(@opened.value, @edits, last, change)
    prove if @is_retyped_by(change) { next.bytes == @current.bytes } by {
      version.retyping_shows_the_same(
        @layout.value, @opened.value, @edits, change, @current.value, next,
      )
    }

    spoiled = @spoiled_in(next)
    if spoiled.is_empty() { return (last, next) }

    var values = copy last.given.value
    for each in spoiled {
      invariant @is_mended(Edit { ..last, given: Frozen.of(values) }, change, placed)

      checksum = next.placement.checksum_in(@layout.value, each.own) else panic("it has a field")
      bytes = copy @opened[each.own.start..each.own.end]
      values.push(Frozen.of(Given { checksum, span: each.own, bytes }))
    }

    last.given = Frozen.of(values)
  }
}

// Returns the checksums that were right on opening and are where they were then, but are wrong in
// `next` though it changes a byte that they cover. Being wrong, they cover just what was opened.
fn Document.spoiled_in(self, next: Version) -> List<Checksum> {
  proved require next.bytes.size == @opened.size and next.keeps_checksums(@opened.value)
  claim every each in result { next.placement.checksums.has(each) and @may_mend(each) }
  claim result.is_empty() or next.bytes != @current.bytes
  claim every each in next.placement.checksums {
    each.holds(next.bytes) or not @must_be_right(each, next, @current.bytes) or result.has(each)
  }

  left_wrong = @left_wrong_in(next)
  if left_wrong.is_empty() { return [] }

  // It's seldom needed, so this is worked out again and not kept.
  first = placement.place(@layout.value, @opened.value)
  first_checksums = Set.of(first.checksums)
  var spoiled = List<Checksum>()
  for done, each in left_wrong {
    invariant every other in spoiled { left_wrong.has(other) }
    invariant every other in left_wrong[..done] {
      not @must_be_right(other, next, @current.bytes) or spoiled.has(other)
    }

    id = next.placement.checksum_in(@layout.value, each.own)
    if first_checksums.has(each) and first.checksum_in(@layout.value, each.own) == id {
      spoiled.push(each)
    }
  }

  spoiled
}

// Returns the checksums that are wrong in `next` though it changes a byte that they cover, and for
// which the opened file has the right value. They may have been elsewhere then.
fn Document.left_wrong_in(self, next: Version) -> List<Checksum> {
  claim every each in result {
    next.placement.checksums.has(each) and @is_left_wrong(each, next)
  }

  claim every each in next.placement.checksums {
    not @is_left_wrong(each, next) or result.has(each)
  }

  var left_wrong = List<Checksum>()
  if next.wrong_checksums.is_empty() { return left_wrong }

  for each in next.placement.checksums {
    if each.covers_a_difference(next.bytes, @current.bytes)
        and next.wrong_checksums.has(each.own.start)
        and each.is_right(@opened.value) {
      left_wrong.push(each)
    }
  }

  left_wrong
}
