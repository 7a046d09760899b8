// A mask as a list of still boxes, for tools that would blend keyframes in a way of their own.
import ./mask { Mask }
import ./rect { KeyRect }
import ./span { Span }

pub data Hold { span: Span, box: KeyRect }

pub fn holds(mask: Mask) -> List<Hold> {
  // They have just the mask's frames, and on each the very box that was checked.
  claim every frame: Int {
    mask.span.has(frame) == (any hold in result { hold.span.has(frame) })
  }

  claim every hold in result { hold.matches(mask) }

  var found = List<Hold>()
  var next: Int = mask.span.first
  while next <= mask.span.last {
    hold = hold_from(mask, next)
    found.push(hold)
    next = hold.span.last + 1
  }

  found
}

fn hold_from(mask: Mask, first: Size) -> Hold {
  require first <= mask.span.last
  claim result.span.first == first and result.span.last <= mask.span.last and result.matches(mask)

  box = mask.box_at(first)
  var last = first
  while last < mask.span.last and mask.box_at(last + 1) == box { last += 1 }

  Hold { span: Span { first, last }, box }
}

spec fn Hold.matches(self, mask: Mask) -> Bool {
  every frame in @span.first..=@span.last { mask.box_at(frame) == @box }
}
