# Notes

## Open questions
- **Should other invisible characters count as blank?** Today only those listed under Other rules do. So a cell that holds just a direction mark (U+200E) or a soft hyphen (U+00AD) looks empty, but is a text like any other, and gets past a knockout on a missing value.

## Rules that must always hold
1. The contributions and cap adjustments that I'm shown add up exactly to my score.
2. A missing value gets the points that the card gives for missing. It's never read as zero.
3. A knockout decides my grade whatever my points, and is my first reason.
4. My other reasons come largest loss first, and none blames me for points that I didn't lose.
5. However I finish my record, its score is within the bounds that I was given.
6. No section counts for more than its cap.
7. A value that the card has no band for is refused, and never guessed at.
8. A blank that my card doesn't list never earns points or gets past a knockout.
9. A rating shows no text from a knockout's list, unless it's the record's own value or the card's own wording or names have it.

## Other rules
- A field that a record leaves out is unanswered, and not missing.
- Text is compared exactly, with its case.
- A text is blank if it's empty, or has only Unicode spaces, line breaks, tabs, U+200B to U+200D, U+2060 and U+FEFF.
- `rate` and `bounds` refuse a blank in any field that the card uses, even if a knockout applies, and even if the blank is in no band. The error says that it's blank and can be marked as missing. Where a number or a flag is expected, it's refused as the wrong kind.
- If any band or knockout on that same field lists that exact blank, by `one_of` or `none_of`, it's a text like any other for all of that field's bands and knockouts.
- Nothing is trimmed or turned into missing, and `finish` leaves a blank as it is.
- A cap applies before the weight.
- A characteristic's baseline is its best band's points, unless the card gives another.
- No loss is more than its whole section's, so a section at its cap gives no reasons. A section under its floor still lists its losses.
- The first knockout on the card that applies decides the grade, and not the harshest, since the order is its author's priority.
- A knockout's reason has just the field, the record's value for it, the forced grade and the card's wording. In JSON a missing value is null.
- Points may be negative. A weight may be zero, but not negative, and one with more than four decimal places is refused.
- Sections need different names, a field is scored by at most one characteristic, and a characteristic's bands need different labels and one kind of value.
- Bands may leave gaps. A value in a gap is refused, even if a knockout applies to the record.
- Cutoffs have to fall strictly from the first grade to the last, and a floor can't be above its cap.
- A baseline above what any answer earns is refused.
- Equal losses are in the card's order.
- A knockout may raise a grade as well as lower it.
- If a knockout lists texts for a field that's also scored, by `one_of` or by `none_of`, each of them has to be in a band.
- Bounds allow for an unanswered field turning out to be missing. Their list of grades may include one that no answers reach.
- A card is refused if its weighted points could add up to more than about 460 trillion, either way from zero.
- A record that's written as JSON is read back with the same values. A NaN or an infinity is written as, for example, `{"not_finite": "NaN"}`, so it's still refused afterward.
- A statement shows the first 80 characters of a longer text, and then `…`. The rating and its JSON have all of it.
- A `RecordError` names the field and never its value.
