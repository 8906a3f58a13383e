// A list whose secret texts are set aside, so that the rest can be shown without going through
// them.

pub type Screened {
  pub readonly texts: List<Text>,
  // The positions of the texts that anyone may see, and those of each secret text.
  public: Set<Size>,
  hidden: Map<Text, List<Size>>,
}
  claim are_sorted_out(@texts, @public, @hidden)

spec fn are_sorted_out(texts: [Text], public: Set<Size>, hidden: Map<Text, List<Size>>) -> Bool {
  (every at: Size {
    public.has(at) == (at < texts.size and not hidden.has(texts[at]))
  })
    and every text: Text {
      if hidden.get(text) is some(positions) {
        every at: Size { positions.has(at) == (at < texts.size and texts[at] == text) }
      }
    }
}

pub spec fn Screened.hides(self, text: Text) -> Bool { @hidden.has(text) }

pub spec fn Screened.visible(self, known: Set<Text>) -> [Text] {
  @texts.filter(text => known.has(text) or not @hides(text))
}

pub fn Screened.new(take texts: List<Text>, secret: Set<Text>) -> Screened {
  claim never panics
  claim result.texts == old texts
    and every text in result.texts { result.hides(text) == secret.has(text) }

  var public = Set<Size>(), hidden = Map<Text, List<Size>>()
  for at, text in texts {
    invariant are_sorted_out(texts[..at], public, hidden)
    invariant every other: Text {
      hidden.has(other) == (secret.has(other) and texts[..at].has(other))
    }

    if secret.has(text) { hidden.get_or_insert(text, []).push(at) } else { public.add(at) }
  }

  Screened { texts, public, hidden }
}

// The texts that aren't secret or that the reader already knows, in their order.
pub fn Screened.shown(self, known: Set<Text>) -> List<Text> {
  claim never panics
  claim result == @visible(known)

  // Either may be long, so this goes through the shorter.
  if @texts.size <= known.size {
    return @texts.filter(text => known.has(text) or not @hidden.has(text))
  }

  var positions = copy @public
  for text in known {
    invariant every at: Size {
      positions.has(at)
        == (at < @texts.size
          and (not @hides(@texts[at]) or (known.has(@texts[at]) and not _rest.has(@texts[at]))))
    }

    positions.extend(@hidden.get(text) else [])
  }

  ascending = positions.keys().sorted()
  proof positions_filter(@texts, ascending, text => known.has(text) or not @hides(text))
  ascending.map(at => @texts[at])
}

proof fn positions_filter(texts: [Text], positions: [Int], is_kept: fn(Text) -> Bool) {
  require positions.strictly_sorted((a, b) => a < b)
  require every at: Int {
    positions.has(at) == (0 <= at < texts.size and is_kept(texts[at]))
  }

  claim positions.map(at => texts[at]) == texts.filter(is_kept)

  if texts.last() is some(last) {
    rest = texts[..texts.size - 1]
    if is_kept(last) {
      positions_filter(rest, positions[..positions.size - 1], is_kept)
    } else {
      positions_filter(rest, positions, is_kept)
    }
  }
}
