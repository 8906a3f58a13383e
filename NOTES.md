# Notes

## Open questions
- **Should a plan ever count on a knockout that raises the grade?** Say that a supplier is Barred by its country, and that a later knockout makes it an A as a partner. Changing the country alone would get it an A. But the ticket gives a step to each field on which a knockout applies, so today the plan also asks it to stop being a partner and earn the points, and if `partner` is fixed then A is out of reach. So in rule 11, to reach a target is to earn it by points, with no knockout left.

## Rules that must always hold
1. The contributions and cap adjustments that I'm shown add up exactly to my score.
2. A missing value gets the points that the card gives for missing. It's never read as zero.
3. A knockout decides my grade whatever my points, and is my first reason.
4. My other reasons come largest loss first, and none blames me for points that I didn't lose.
5. However I finish my record, its score is within the bounds that I was given.
6. No section counts for more than its cap.
7. A value that the card has no band for is refused, and never guessed at.
8. A blank that my card doesn't list never earns points or gets past a knockout.
9. A rating or a plan shows no text from a knockout's list, unless it's the record's own value or the card's own wording or names have it.
10. I can make my plan's steps with values that set off no knockout, and any such values get exactly the score and grade that it promised.
11. No fewer steps would reach my target, and it's called out of reach only if no steps would.
12. No step changes a fixed field or makes a value missing, and my steps' gains add up exactly to the change in my score.

## Other rules
- A field that a record leaves out is unanswered, and not missing.
- Text is compared exactly, with its case.
- A text is blank if it's empty, or has only Unicode spaces, line breaks, tabs, U+200B to U+200D, U+2060 and U+FEFF.
- `rate` and `bounds` refuse a blank in any field that the card uses, even if a knockout applies, and even if the blank is in no band. The error says that it's blank and can be marked as missing. Where a number or a flag is expected, it's refused as the wrong kind.
- If any band or knockout on that same field lists that exact blank, by `one_of` or `none_of`, it's a text like any other for all of that field's bands and knockouts.
- Nothing is trimmed or turned into missing, and `finish` leaves a blank as it is.
- A cap applies before the weight.
- A characteristic's baseline is its best band's points, unless the card gives another.
- No loss is more than its whole section's, so a section at its cap gives no reasons. A section under its floor still lists its losses.
- The first knockout on the card that applies decides the grade, and not the harshest, since the order is its author's priority.
- A knockout's reason has just the field, the record's value for it, the forced grade and the card's wording. In JSON a missing value is null.
- Points may be negative. A weight may be zero, but not negative, and one with more than four decimal places is refused.
- Sections need different names, a field is scored by at most one characteristic, and a characteristic's bands need different labels and one kind of value.
- Bands may leave gaps. A value in a gap is refused, even if a knockout applies to the record.
- Cutoffs have to fall strictly from the first grade to the last, and a floor can't be above its cap.
- A baseline above what any answer earns is refused.
- Equal losses are in the card's order.
- A knockout may raise a grade as well as lower it.
- If a knockout lists texts for a field that's also scored, by `one_of` or by `none_of`, each of them has to be in a band.
- Bounds allow for an unanswered field turning out to be missing. Their list of grades may include one that no answers reach.
- A card is refused if its weighted points could add up to more than about 460 trillion, either way from zero.
- A record that's written as JSON is read back with the same values. A NaN or an infinity is written as, for example, `{"not_finite": "NaN"}`, so it's still refused afterward.
- A statement shows the first 80 characters of a longer text, and then `…`. The rating and its JSON have all of it.
- A `RecordError` names the field and never its value.
- A knockout's grade is ranked against a plan's target by its name. A name that several grades share counts as the lowest of them, and one that points can't earn is below them all.
- A knockout can't be cleared if its field is fixed, or if no value that the card accepts there sets off none. That field then keeps its present points in the highest score.
- If several knockouts with the same wording apply, a plan gives the wording once for each.
- `plan` checks the record first, then the target, and then the fixed fields in the order that they're given. It does so even if no steps are needed.
- A plan's text cuts a long value as a statement does. Its JSON has all of it, and a missing value is null.
