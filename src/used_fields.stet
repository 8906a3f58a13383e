// The fields that a card uses, and the blanks that it gives a meaning on each. They're found once,
// since they don't depend on the record.

import ./conditions { Condition }
import ./definitions { Definition }
import ./rules

pub type UsedFields {
  // In the card's order, with those that earn points first.
  pub readonly all: Set<Text>,
  // Those that only knockouts read, in the same order.
  pub readonly unscored: List<Text>,
  listed_blanks: ListedBlanks,
}

// For each field that has any, the blanks that its bands and knockouts list.
type ListedBlanks = Map<Text, Set<Text>>

pub spec fn UsedFields.are_for(self, definition: Definition) -> Bool {
  (every field: Text {
    @all.has(field) == rules.is_used(field, definition)
      and @unscored.has(field)
        == (rules.is_used(field, definition) and not rules.is_scored(field, definition))
  }) and has_blanks(@listed_blanks, (field, text) => rules.is_listed_on(field, text, definition))
}

// `blanks` has just those that pass the test.
spec fn has_blanks(blanks: ListedBlanks, is_listed: fn(Text, Text) -> Bool) -> Bool {
  every field: Text {
    every text: Text {
      has(blanks, field, text) == (text.is_blank() and is_listed(field, text))
    }
  }
}

spec fn has(blanks: ListedBlanks, field: Text, text: Text) -> Bool {
  blanks.get(field) is some(texts) and texts.has(text)
}

pub fn UsedFields.new(definition: Definition) -> UsedFields {
  claim never panics
  claim result.are_for(definition)

  var all =
    Set.of(definition.sections.flat_map(section => section.characteristics.map(each => each.field)))
  var unscored = List<Text>()
  for at, knockout in definition.knockouts {
    invariant every field: Text {
      all.has(field) == (rules.is_scored(field, definition) or unscored.has(field))
        and unscored.has(field)
          == (not rules.is_scored(field, definition)
            and any done in definition.knockouts[..at] { done.field == field })
    }

    if all.add(knockout.field) { unscored.push(knockout.field) }
  }

  UsedFields { all, unscored, listed_blanks: listed_blanks(definition) }
}

fn listed_blanks(definition: Definition) -> ListedBlanks {
  claim never panics
  claim has_blanks(result, (field, text) => rules.is_listed_on(field, text, definition))

  var blanks = ListedBlanks()
  for at, section in definition.sections {
    invariant has_blanks(blanks, (field, text) => any done in definition.sections[..at] {
      rules.is_listed_by_bands(field, text, done.characteristics)
    })

    spec before = blanks
    for index, each in section.characteristics {
      invariant has_blanks(
        blanks,
        (field, text) => has(before, field, text)
          or rules.is_listed_by_bands(field, text, section.characteristics[..index]),
      )

      spec earlier = blanks
      for count, band in each.bands {
        invariant has_blanks(
          blanks,
          (field, text) => has(earlier, field, text)
            or (field == each.field
              and any done in each.bands[..count] { rules.lists_text(done.when, text) }),
        )

        add_blanks(edit blanks, each.field, band.when)
      }
    }
  }

  spec in_bands = blanks
  for at, knockout in definition.knockouts {
    invariant has_blanks(
      blanks,
      (field, text) => has(in_bands, field, text)
        or rules.is_listed_by_knockouts(field, text, definition.knockouts[..at]),
    )

    if knockout.when is some(when) { add_blanks(edit blanks, knockout.field, when) }
  }

  blanks
}

fn add_blanks(edit blanks: ListedBlanks, field: Text, when: Condition) {
  claim never panics
  claim every other: Text {
    every text: Text {
      has(blanks, other, text)
        == (has(old blanks, other, text)
          or (other == field and text.is_blank() and rules.lists_text(when, text)))
    }
  }

  if when is :one_of(texts) | :none_of(texts) and texts.any(text => text.is_blank()) {
    blanks.get_or_insert(field, Set()).extend(texts.filter(text => text.is_blank()))
  }
}

// Whether the text is a blank that none of the field's bands and knockouts lists.
pub fn UsedFields.is_unlisted_blank(
  self,
  field: Text,
  text: Text,
  definition: ProofOnly<Definition>,
) -> Bool {
  proved require @are_for(definition)
  claim never panics
  claim result == (text.is_blank() and not rules.is_listed_on(field, text, definition))

  text.is_blank() and not (@listed_blanks.get(field) is some(listed) and listed.has(text))
}
