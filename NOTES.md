# Notes

## Rules that must always hold
1. The contributions and cap adjustments that I'm shown add up exactly to my score.
2. A missing value gets the points that the card gives for missing. It's never read as zero.
3. A knockout decides my grade whatever my points, and is my first reason.
4. My other reasons come largest loss first, and none blames me for points that I didn't lose.
5. However I finish my record, its score is within the bounds that I was given.
6. No section counts for more than its cap.
7. A value that the card has no band for is refused, and never guessed at.
8. A blank that my card doesn't list never earns points or gets past a knockout.
9. A rating or a plan shows no text from any knockout's list, on any field and whether it bans or allows, unless it's the record's own value or the card's own wording or names have it.
10. I can make my plan's steps with values that set off no knockout, and any such values get exactly the score and grade that it promised.
11. No fewer steps would reach my target, and it's called out of reach only if no steps would. To reach a target is to earn it by points, with no knockout left, even one that would raise the grade.
12. No step changes a fixed field or makes a value missing, and my steps' gains add up exactly to the change in my score.
13. Any value that meets my step's aim, is accepted by the card and sets off no knockout is in that step's band.
14. Some such value meets each aim that I'm given.
15. My present value never meets my aim.
16. Unless my aim gives texts to avoid, no value that meets it sets off a knockout. "Any text" counts as an aim of texts to avoid.
17. No reason blames a missing value in the words for a bad one.
18. Two different texts of up to 80 characters are never written the same way in an aim.

## Other rules
- A field that a record leaves out is unanswered, and not missing.
- Text is compared exactly, with its case.
- A text is blank if it's empty, or has only Unicode spaces, line breaks, tabs, U+200B to U+200D, U+2060 and U+FEFF.
- `rate` and `bounds` refuse a blank in any field that the card uses, even if a knockout applies, and even if the blank is in no band. The error says that it's blank and can be marked as missing. Where a number or a flag is expected, it's refused as the wrong kind.
- If any band or knockout on that same field lists that exact blank, by `one_of` or `none_of`, it's a text like any other for all of that field's bands and knockouts.
- Nothing is trimmed or turned into missing, and `finish` leaves a blank as it is.
- A cap applies before the weight.
- A characteristic's baseline is its best band's points, unless the card gives another.
- No loss is more than its whole section's, so a section at its cap gives no reasons. A section under its floor still lists its losses.
- The first knockout on the card that applies decides the grade, and not the harshest, since the order is its author's priority.
- A knockout's reason has just the field, the record's value for it, the forced grade and its wording. In JSON a missing value is null.
- Points may be negative. A weight may be zero, but not negative, and one with more than four decimal places is refused.
- Sections need different names, a field is scored by at most one characteristic, and a characteristic's bands need different labels and one kind of value.
- Bands may leave gaps. A value in a gap is refused, even if a knockout applies to the record.
- Cutoffs have to fall strictly from the first grade to the last, and a floor can't be above its cap.
- A baseline above what any answer earns is refused.
- Equal losses are in the card's order.
- A knockout may raise a grade as well as lower it.
- If a knockout lists texts for a field that's also scored, by `one_of` or by `none_of`, each of them has to be in a band.
- Bounds allow for an unanswered field turning out to be missing. Their list of grades may include one that no answers reach.
- A card is refused if its weighted points could add up to more than about 460 trillion, either way from zero.
- A record that's written as JSON is read back with the same values. A NaN or an infinity is written as, for example, `{"not_finite": "NaN"}`, so it's still refused afterward.
- A statement shows the first 80 characters of a longer text, and then `…`. The rating and its JSON have all of it.
- A `RecordError` names the field and never its value.
- A knockout's grade is ranked against a plan's target by its name. A name that several grades share counts as the lowest of them, and one that points can't earn is below them all.
- A knockout can't be cleared if its field is fixed, or if no value that the card accepts there sets off none. That field then keeps its present points in the highest score.
- If several knockouts with the same wording apply, a plan gives the wording once for each.
- `plan` checks the record first, then the target, and then the fixed fields in the order that they're given. It does so even if no steps are needed.
- A plan's text cuts a long value as a statement does. Its JSON has all of it, and a missing value is null.
- Where a knockout cuts a range, the aim's edge is that knockout's own number, and replaces the band's edges at that end. An end that isn't cut keeps the band's edges.
- A text that a band lists twice is in its aim twice, unless it's the present value.
- An aim leaves out each secret text, and doesn't count it among the "more". A text is secret if any knockout lists it, unless it's the record's value for a field that the card uses, or the whole of one of the card's names or wordings. Being part of one isn't enough, since "IR" is in "FIRST" by chance.
- A step has no aim if no text is left to choose from, or if a secret text to avoid is one that the card accepts there and that sets off none.
- A table also replaces U+10FE80 to U+10FEFF, which don't fit in four hex digits. In an aim each is written as two escapes, as in JSON, so U+10FE80 is `\udbff\ude80`.
