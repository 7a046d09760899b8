// Closes every leak at once.
import ./audit { Leak, is_leaking, next_leak }
import ./fix { accept, keeps_cover }
import ./ids { have_own_ids }
import ./mask { Mask, lie_within }
import ./propose { propose }
import ./recording { Field, Recording }
import ./span { Span }

// Accepts the best fix for every leak.
pub fn fix_all(recording: Recording, edit masks: List<Mask>) {
  claim terminates
  claim keeps_cover(old masks, masks)
  claim if lie_within(old masks, recording.frames) { lie_within(masks, recording.frames) }
  claim if have_own_ids(old masks) { have_own_ids(masks) }
  claim is_all_sealed(recording, masks)

  for field in recording.private_fields() { fix_field(recording, edit masks, field) }
}

fn fix_field(recording: Recording, edit masks: List<Mask>, field: Field) {
  claim keeps_cover(old masks, masks)
  claim if lie_within(old masks, recording.frames) { lie_within(masks, recording.frames) }
  claim if have_own_ids(old masks) { have_own_ids(masks) }
  claim is_sealed(recording, masks, field, recording.whole())

  // A stretched mask may close some of the next leak too, so each is looked for afresh.
  var sealed_up_to: Size = 0
  while next_leak(recording, masks, field, sealed_up_to) is some(span) {
    invariant every frame in 0..sealed_up_to { not is_leaking(recording, masks, field, frame) }
    decreases recording.frames - sealed_up_to

    fix_leak(recording, edit masks, Leak { field, span })
    sealed_up_to = span.last + 1
  }
}

fn fix_leak(recording: Recording, edit masks: List<Mask>, leak: Leak) {
  proved require leak.is_open(recording, masks) and leak.span.last < recording.frames
  claim keeps_cover(old masks, masks)
  claim if lie_within(old masks, recording.frames) { lie_within(masks, recording.frames) }
  claim if have_own_ids(old masks) { have_own_ids(masks) }
  claim is_sealed(recording, masks, leak.field, leak.span)

  fixes = propose(recording, masks, leak)
  accept(edit masks, fixes[0])
}

pub spec fn is_all_sealed(recording: Recording, masks: [Mask]) -> Bool {
  every field: Field {
    if recording.is_private(field) { is_sealed(recording, masks, field, recording.whole()) }
  }
}

spec fn is_sealed(recording: Recording, masks: [Mask], field: Field, span: Span) -> Bool {
  every frame in span.first..=span.last { not is_leaking(recording, masks, field, frame) }
}
