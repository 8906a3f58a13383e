# Notes

## Open questions
SPEC.md leaves these open. Each has the answer that the package gives today.

- **Is a field that a record leaves out "missing"?** No, it's unanswered, and the record is unfinished. A missing value has to be marked as missing. Otherwise a misspelled field would quietly get past a knockout.
- **Does a cap apply before or after the weight?** Before. It's in the same whole points as the bands.
- **What's the baseline?** Each characteristic has one. It's the best band's points, unless the card gives another.
- **Are points lost if the cap would have taken them anyway?** No. A reason never shows more than its whole section lost after its cap, so a section at its cap gives no reasons.
- **Are points lost in a section that's under its floor?** Yes, each up to what the whole section would gain if all its shortfalls were made up. Mending just one may then gain less than its reason shows, or nothing.
- **Which of several knockouts decides the grade?** The first on the card, and not the harshest, since a knockout may force a grade that isn't on the scale.
- **May whoever is rated see a knockout's whole rule?** A rating and its JSON hold each knockout that applies, with every text that it lists, so they give away a ban list, however long. A statement doesn't. The alternative is to hold just its field, grade and wording.
- **Is a blank text "missing"?** No, it's a text. So an empty cell that a caller passes on as `""` gets past a knockout on a missing value, and earns a `none_of` band's points. The alternative is to refuse a blank that the card doesn't list.

## Rules that must always hold
1. The contributions and cap adjustments that I'm shown add up exactly to my score.
2. A missing value gets the points that the card gives for missing. It's never read as zero.
3. A knockout decides my grade whatever my points, and is my first reason.
4. My other reasons come largest loss first, and none blames me for points that I didn't lose.
5. However I finish my record, its score is within the bounds that I was given.
6. No section counts for more than its cap.
7. A value that the card has no band for is refused, and never guessed at.

## Other rules
- Points may be negative. A weight may be zero, but not negative, and one with more than four decimal places is refused.
- Sections need different names, a field is scored by at most one characteristic, and a characteristic's bands need different labels and one kind of value.
- Bands may leave gaps. A value in a gap is refused, even if a knockout applies to the record.
- Cutoffs have to fall strictly from the first grade to the last, and a floor can't be above its cap.
- A baseline above what any answer earns is refused.
- Equal losses are in the card's order.
- A knockout may raise a grade as well as lower it.
- If a knockout lists texts for a field that's also scored, by `one_of` or by `none_of`, each of them has to be in a band.
- Bounds allow for an unanswered field turning out to be missing. Their list of grades may include one that no answers reach.
- A card is refused if its weighted points could add up to more than about 460 trillion, either way from zero.
- A record that's written as JSON is read back with the same values. A NaN or an infinity is written as, for example, `{"not_finite": "NaN"}`, so it's still refused afterward.
- A statement shows the first 80 characters of a longer text, and then `…`. The rating and its JSON have all of it.
- A `RecordError` names the field and never its value.
