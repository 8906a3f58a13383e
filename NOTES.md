# Notes

## Rules that must always hold
1. The contributions and cap adjustments that I'm shown add up exactly to my score.
2. A missing value gets the points that the card gives for missing. It's never read as zero.
3. A knockout decides my grade whatever my points, and is my first reason.
4. My other reasons come largest loss first, and none blames me for points that I didn't lose.
5. However I finish my record, its score is within the bounds that I was given.
6. No section counts for more than its cap.
7. A value that the card has no band for is refused, and never guessed at.
8. A blank that my card doesn't list never earns points or gets past a knockout.
9. A rating or a plan shows no text from any knockout's list, on any field and whether it bans or allows, unless it's the record's own value or the card's own wording or names have it.
10. I can make my plan's steps with values that set off no knockout, and any such values get exactly the score and grade that it promised.
11. No fewer steps would reach my target, and it's called out of reach only if no steps would. To reach a target is to earn it by points, with no knockout left, even one that would raise the grade.
12. No step changes a fixed field or makes a value missing, and my steps' gains add up exactly to the change in my score.
13. Any value that meets my step's aim, is accepted by the card and sets off no knockout is in that step's band.
14. Some such value meets each aim that I'm given.
15. My present value never meets my aim.
16. Unless my aim gives texts to avoid, no value that meets it sets off a knockout. "Any text" counts as an aim of texts to avoid.
17. No reason blames a missing value in the words for a bad one.
18. Two different texts of up to 80 characters are never written the same way in an aim.

## Other rules
### Cards
- Points may be negative, and a weight may be zero but not negative. Weights and scores are exact to four decimal places, and a weight with more is refused. So is a card whose weighted points could add up to more than about 460 trillion, either way from zero.
- Sections need different names, a field is scored by at most one characteristic and has one kind of value, and a characteristic's bands need different labels.
- Cutoffs have to fall strictly, a floor can't be above its cap, and a baseline can't be above what any answer earns.
- An empty `one_of` is refused, even in a knockout that also applies to a missing value. A knockout that's only for a missing value has no `when`.
- If a knockout lists texts for a field that's also scored, by `one_of` or by `none_of`, each of them has to be in a band.
- A card's sections are checked first, then its knockouts, and then its grades.

### Records
- Bands may leave gaps. `rate` and `bounds` refuse a value in a gap, or any other bad value, even if a knockout applies. A `RecordError` names the field and never its value.
- A text is blank if it's empty, or has only Unicode spaces, line breaks, tabs, U+200B to U+200D, U+2060 and U+FEFF. It's refused as blank even if it's in no band, but as the wrong kind where a number or a flag is expected. Once a band or a knockout lists it, by `one_of` or `none_of`, it's a text like any other for that whole field. Nothing is trimmed or turned into missing, even by `finish`.
- Of several faults, a refusal gives the first in this order: any fault in a scored field, a wrong kind or a number that isn't finite at each knockout, a blank in a field that only knockouts read, and an unanswered field. `plan` refuses the record as `rate` does, then an unknown target, and then the first unknown fixed field, even if no steps are needed.

### Ratings and bounds
- A knockout may raise a grade as well as lower it. Its reason has just the field, the record's value for it, the forced grade and its wording. A rating's `grade_by_points` ignores knockouts.
- A loss is how far a characteristic is under its baseline, times the weight. The baseline is its best band's points, unless the card gives another. Knockouts and equal losses are listed in the card's order.
- No loss is more than its section would gain if all of its shortfalls were made up. So a section at its cap gives no reasons, and losses needn't add up to anything. A section under its floor still lists its losses, though mending one alone may gain less than it shows.
- A reason about a missing value says `No value for FIELD`, in a rating, a plan or an answer of out of reach. Only a knockout with no `when` keeps the card's wording then.
- Bounds allow for an unanswered field turning out to be missing, or being in a band that's knocked out. So their list of grades may include one that no answers reach.

### Plans
- A target has to be a grade that points can earn. Grades are ranked by name: one that several share counts as the lowest of them, and one that points can't earn is below them all. A record whose grade is at least the target needs no steps, even if a knockout gave it that grade.
- A band is *open* if some value in it sets off no knockout. A step moves a field to an open band, or for a field that only knockouts read, asks for a value that sets off none.
- Each field on which a knockout applies gets a step, even if that keeps its band or costs points. Those come first, in the order of the rating's reasons, and the others follow in the card's order.
- The others are the fewest that reach the target's cutoff, with every step in its best open band. Of such plans, the highest score wins. A tie goes to more steps in earlier sections, then to the fields in a section that gain more before any cap or floor, and then to the card's order.
- From the last step to the first, each is then eased to the open band with the fewest points that still reaches the cutoff, and earns no less than the field does now. If there's none, it stays in its best. Of equal bands, it takes the first on the card.
- A step has the record's present value, and the wording of each knockout that it clears, even if several have the same. Its gain is the change in the score once the steps before it are made.
- A knockout can't be cleared if its field is fixed, or if no value that the card accepts there sets off none. An answer of out of reach gives the wording of each such knockout. Its highest score keeps those fields' present points, and clears all the other knockouts.

### Aims
- A range leaves out what its field's knockouts take. If that splits it, the aim is the first stretch above the present value, or else the last, and for a missing value it's the first. An end that's cut has the knockout's own number in place of the band's edges, and any other keeps them.
- Texts to choose from leave out each that sets off a knockout on that field. Texts to avoid begin with the present value, unless it's missing, and name it once. The rest keep the band's order and any repeats.
- An aim leaves out each secret text. A text is secret if any knockout lists it, unless it's the record's value for a field that the card uses, or the whole of one of the card's names or wordings.
- A step has no aim if only knockouts read its field, if no text is left to choose from, or if a secret text to avoid is one that the card accepts there and that sets off no knockout.

### Text and JSON
- A statement or a plan's text shows the first 80 characters of a longer text, and then `…`. It shows five of an aim's texts and counts the rest, apart from secret ones. JSON has all of them, whole.
- A plan's text has the column "Aim for" only if some step has an aim. It says, for example, `at least 80 and below 95`, `yes`, `"gold" or "silver"`, `anything but "failed"` or `any text`.
- Inside an aim's quotes, `"` and `\` get a backslash. A control character, a line break or a direction mark is written as `\u` and four hex digits, and each of U+10FE80 to U+10FEFF as two such escapes, as in JSON.
- In JSON, a missing value is null, and an answer's `"type"` is `"plan"` or `"out_of_reach"`. An aim has the form of a condition on a card, and is left out if there's none.
- A record that's written as JSON is read back with the same values. A NaN or an infinity is written as, for example, `{"not_finite": "NaN"}`, so it's still refused afterward.

### Speed
- Once a card is made, the length of its lists hardly matters to a call, and a value of some megabytes doesn't hold one up for a second. A call still goes through the card's bands and knockouts, so one long list is quicker than a knockout for each text.
- A plan's time grows with the number of characteristics times the number of steps, and its memory with the number of sections times the number of steps. So 10,000 steps in 10,000 sections take about a second and 900 MB.
