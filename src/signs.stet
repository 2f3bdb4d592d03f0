// The signs that change what a passage says when they touch it, as in "HIV+" and "-$4,000".
import unicode
import ./spans { Span }

fn is_sign(c: Char) -> Bool { c is '+' | '-' | '%' | '$' | '£' | '€' | '#' | '<' | '>' }

pub fn trimmed(text: Str) -> Str { unicode.trim_where(text, is_sign) }

// The unbroken run of signs on each side of a span, from the nearest outward.
pub type Touching { front: List<Char> = [], back: List<Char> = [] }

pub fn Touching.new(text: Str, span: Span) -> Touching {
  Touching {
    front: unicode.split_suffix_where(text[..span.start], is_sign).1.char_list().reversed(),
    back: unicode.split_prefix_where(text[span.end..], is_sign).0.char_list(),
  }
}

// What is left of a run once its outer signs are matched, in order, with those that it `had`.
fn through_last_added(run: [Char], had: [Char]) -> List<Char> {
  var left = copy run
  for sign in reverse had {
    if left.last() == sign { _ = left.pop() }
  }

  left
}

// The signs as far as the outermost that is new. A span has no holes, so any old ones between count
// too.
pub fn Touching.added_since(self, had: Touching) -> Touching {
  Touching {
    front: through_last_added(@front, had.front),
    back: through_last_added(@back, had.back),
  }
}

pub fn Touching.joined_to(self, span: Span) -> Span {
  claim result.covers(span)

  Span {
    start: span.start - @front.sum(sign => sign.utf8_size()),
    end: span.end + @back.sum(sign => sign.utf8_size()),
  }
}
