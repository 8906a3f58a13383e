# scorecard
This Stet package gives a supplier, a sales lead or a data set a score that you can defend. You describe a card once, and it rates each record with a score, a grade and the ranked reasons that points were lost. It can also give bounds on the score of an unfinished record, and a plan for reaching a better grade.

Add it to your project with `stet add PATH/TO/THIS/FOLDER acme/scorecard`, where `acme` is any scope that you like.

## Make a card and rate a record
```stet
import acme/scorecard { Band, Card, Characteristic, Definition, Grade, Knockout, Range, Record, Section }

fn main() {
  on_time = Characteristic {
    field: "on_time",
    reason: "Too many late deliveries",
    bands: [
      Band("poor", :range(Range { at_least: 0.0, below: 95.0 }), 15),
      Band("good", :range(Range { at_least: 95.0, at_most: 100.0 }), 40),
    ],
    if_missing: 10,
  }

  card = Card(Definition {
    sections: [Section { name: "Delivery", weight: 1.5, cap: 30, characteristics: [on_time] }],
    knockouts: [
      Knockout { field: "banned", when: :flag(true), if_missing: true, grade: "F", reason: "Banned" },
    ],
    grades: [Grade { name: "A", at_least: 40 }],
    lowest_grade: "B",
  })

  record = Record.of_pairs([("on_time", :number(91.5)), ("banned", :flag(false))])
  Console.print(card.rate(record).statement())
}
```
```text
Grade B, with a score of 22.5

Section   Field    Value  Band  Points  Weighted
Delivery  on_time  91.5   poor      15      22.5
Score                                       22.5

Reasons:
1. Too many late deliveries (lost 22.5)

```

A card has four kinds of part.
- A **characteristic** scores one field. Each of its bands gives whole points to a `:range` of numbers, to `:one_of` or `:none_of` some texts, or to a `:flag`. It also says what a missing value earns.
- A **section** adds up its characteristics' points, holds the sum to its `cap` and `floor` if it has them, and then multiplies it by its `weight`. The score is the sum of the sections.
- A **grade** has a cutoff. List the grades from the highest down, and a score earns the first that it reaches.
- A **knockout** forces a grade, and leaves the score as it is.

`Card(definition)` fails with a `CardError` if, for example, two bands overlap or a knockout could never apply. Make a card once and use it for every record, since making it sorts its lists.

A `Record` gives each field a `:number`, a `:text`, a `:flag` or `:missing`. A field that's left out isn't missing but *unanswered*, and `card.finish(record)` marks all of those as missing. Fields that the card doesn't use are ignored.

`card.rate(record)` returns a `Rating`, which has the `score`, the `grade` and the `reasons`, and the `contributions` and `adjustments` that add up to the score. The knockouts that apply are the first reasons, and the losses follow from the largest down. The call fails with a `RecordError` if a field is unanswered, or if a value is in no band, is of the wrong kind or isn't finite.

## Get bounds and a plan
Add these lines at the end of `main`.
```stet
  bounds = card.bounds(Record.of_pairs([("banned", :flag(false))]))
  Console.print("So far: {bounds.lowest} to {bounds.highest}")

  Console.print(card.plan(record, "A", fixed: ["banned"]).statement())
```
```text
So far: 15.0000 to 45.0000
To reach grade A, take these steps, with values that set off no knockout.

Step  Field    Now   Move to  Aim for                      Gain
1     on_time  91.5  good     at least 95 and at most 100  22.5

You would then have grade A, with a score of 45.

```

`card.bounds(record)` takes an unfinished record. It returns the `lowest` and the `highest` score that the record can still get, the `grades` that it might get, and its `unanswered` fields.

`card.plan(record, target, fixed)` takes a finished record, and finds the fewest steps that clear every knockout and earn the target by points. There are none if the record already has that grade or a higher one. `fixed` lists the fields that can't change, and you may leave it out. The answer is a `:plan(Plan)`, or an `:out_of_reach(OutOfReach)` with the highest score that steps can reach. A step names a field, and usually its new band and an *aim*, which says what values are in that band.

## Use JSON
`Card.from_json(text)` reads a definition with the same names as above. A condition is written as `{"range": {"below": 95}}`, `{"one_of": ["gold"]}` or `{"flag": true}`. `json.decode<Record>(text)` reads a record from a flat object, where null is missing. A rating and the answer to `plan` each have `to_json()` as well as `statement()`.

## Before you write a card
- **Put the knockout that matters most first.** The first one that applies decides the grade, so a milder knockout overrides a harsher one that's listed after it.
- **Text is compared exactly,** so `:one_of(["KP"])` doesn't catch `"kp"` or `" KP"`. If a field's spelling can't be trusted, knock out `:none_of` the values that you accept.
- **Mark an empty cell as `:missing` yourself.** A blank text is refused, unless a band or a knockout on its field lists that exact text. Not every invisible character is blank. A cell with just a direction mark (U+200E) or a soft hyphen (U+00AD) is a text like any other, and gets past a knockout on a missing value.
- **An aim of texts to avoid may still allow a banned text,** and so may the aim `any text`, because aims keep the knockouts' lists secret. For the same reason, a field with a list of allowed texts seldom gets an aim.
- **Use a flag for a yes-or-no field.** A knockout on the text `"yes"` hides that text from every other field's aims.
- **Give a `baseline` to a characteristic whose best band is knocked out.** Otherwise records are blamed for not earning that band's points.
- **Use texts for very long ids.** A whole number past 9,007,199,254,740,992 may be rounded, so a knockout on one id would catch its neighbor.

NOTES.md has the finer rules, such as how losses are measured and which of several plans is chosen.

## Run the demo and the tests
Run these in this folder. The proofs take a few minutes the first time.
```sh
stet run demo/main.stet          # Rates two suppliers, and gives bounds for a third.
stet test --thorough --scripts   # Runs the tests, the timing scripts and the example above.
stet prove --thorough            # Proves the claims.
```

## What's proved
These hold for every card and record. They're about the values that the calls return, and not about their JSON or their text. The top of proved.stet says where to find each claim.
- Each value gets its band's points, or the card's points for missing. The listed lines add up exactly to the score, and no section passes its cap or its floor.
- The first knockout that applies decides the grade and is the first reason. Otherwise the grade is that of the highest cutoff that the score reaches.
- Losses come from the largest down, and none is for more than its characteristic fell short. No reason in a rating blames a missing value in the words for a bad one.
- `rate` refuses a record exactly when a field is unanswered or has a value that the card can't place, such as a blank that it doesn't list.
- However a record is finished, its score is within its bounds, and its grade is one of those listed.
- Any accepted values that make a plan's steps and set off no knockout get the score and the grade that it promised. Its gains are exact, and it leaves the fixed fields alone.
- No fewer changes would earn the target by points with no knockout left, and it's called out of reach only if none would. A change can't touch a fixed field or make a value missing.
- An accepted value that meets an aim and sets off no knockout is in the step's band, and there is such a value if the step can be made. The present value never meets the aim, and only an aim of texts to avoid lets a knockout through.
- A knockout's reason and an aim show no text from a knockout's list, unless it's the record's own value or one of the card's names or wordings. A supplier may still work out part of a list, from what an aim leaves out or by putting a guess in another field.
- Making a card, `rate`, `bounds`, `plan`, `finish`, `statement` and `to_json` never overflow or panic, unless memory runs out.

## What's only tested
These are tested by examples, and most of them against a plain model on random cards.
- A sound definition is accepted, and each refusal gives the right error.
- The right characters count as blank.
- Some real answers reach each bound.
- Each step of a plan can be made, and `plan` always finishes.
- The right one of the shortest plans is chosen, with the right order, bands and wordings. An answer of out of reach has the right knockouts and highest score.
- An aim gives the right stretch of a range, and leaves out no more than it has to.
- JSON is read and written faithfully, and a statement says what its answer does. Neither gives away a knockout's list, and no two texts of up to 80 characters are written alike in an aim.
- A card with 120,000 texts, bands or knockouts is made and used in good time, and a plan of 1,000 steps takes less than a second.
