// The fixes for a leak: as cards to accept, and as an outline on the picture.
import ../rules/fix { Fix }
import ../state/editor
import ../state/fixes
import ./picture { Box }

pub view Proposals() {
  <ul class="proposals">
    for i, proposal in fixes.proposals key i { <Proposal proposal={proposal} is_best={i == 0}/> }
  </ul>
}

view Proposal(proposal: Fix, is_best: Bool) {
  title = if proposal.replaces is none {
    "Follow it with a new mask"
  } else {
    "Stretch {proposal.mask.name}"
  }

  <li on.pointerenter={fixes.preview(proposal)}>
    <div>
      <strong>{title}</strong>
      <small class="muted">{describe(proposal)}</small>
    </div>
    <button
      class="small"
      class.primary={is_best}
      aria-label="Accept: {title}"
      on.focus={fixes.preview(proposal)}
      on.click={fixes.accept_one(proposal)}
    >
      "Accept"
    </button>
  </li>
}

fn describe(proposal: Fix) -> Text {
  var sentences = List<Text>()
  old_span = proposal.replaces.map(at => editor.masks[at].span)
  if old_span != proposal.mask.span { sentences.push("Covers {proposal.mask.span.label()}.") }

  frames = proposal.new_keys(editor.masks).map(key => "{key.frame}")
  if not frames.is_empty() {
    sentences.push("Sets {frames.size.with_noun("keyframe", "keyframes")}: {frames.join(", ")}.")
  }

  sentences.join(" ")
}

pub view ProposedBox(frame: Int) {
  proposal = fixes.previewed else return

  if proposal.mask.span.has(frame) { <Box class="proposed" box={proposal.mask.box_at(frame)}/> }
}
