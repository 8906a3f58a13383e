// A list whose secret texts are set aside, so that the rest can be shown without going through
// them.

pub type Screened {
  pub readonly texts: List<Text>,
  // The positions of the texts that anyone may see, and those of each secret text.
  public: Set<Size>,
  hidden: Map<Text, List<Size>>,
}

pub fn Screened.new(take texts: List<Text>, secret: Set<Text>) -> Screened {
  var public = Set<Size>(), hidden = Map<Text, List<Size>>()
  for at, text in texts {
    if secret.has(text) { hidden.get_or_insert(text, []).push(at) } else { public.add(at) }
  }

  Screened { texts, public, hidden }
}

// The texts that aren't secret or that the reader already knows, in their order.
pub fn Screened.shown(self, known: Set<Text>) -> List<Text> {
  var positions = copy @public
  for text in known { positions.extend(@hidden.get(text) else []) }

  positions.keys().sorted().map(at => @texts[at])
}
