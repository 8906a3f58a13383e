# scorecard
A Stet package that gives a supplier, a sales lead or a data set a score that you can defend. It adds up points from banded characteristics, applies section caps and knockout rules, and returns a grade with the ranked reasons that points were lost. It also gives bounds on the score of an unfinished record.

Add it to your project with `stet add PATH/TO/THIS/FOLDER acme/scorecard`, where `acme` is any scope that you like.

```stet
import acme/scorecard { Band, Card, Characteristic, Definition, Grade, Knockout, Range, Record, Section }

fn main() {
  on_time = Characteristic {
    field: "on_time",
    reason: "Too many late deliveries",
    bands: [
      Band("poor", :range(Range { at_least: 0.0, below: 95.0 }), 15),
      Band("good", :range(Range { at_least: 95.0, at_most: 100.0 }), 40),
    ],
    if_missing: 10,
  }

  card = Card(Definition {
    sections: [Section { name: "Delivery", weight: 1.5, cap: 30, characteristics: [on_time] }],
    knockouts: [
      Knockout { field: "banned", when: :flag(true), if_missing: true, grade: "F", reason: "Banned" },
    ],
    grades: [Grade { name: "A", at_least: 40 }],
    lowest_grade: "B",
  })

  var record = Record.of_pairs([("banned", :flag(false))])
  bounds = card.bounds(record)
  Console.print("So far: {bounds.lowest} to {bounds.highest}")

  record["on_time"] = :number(91.5)
  Console.print(card.rate(record).statement())
}
```
```text
So far: 15.0000 to 45.0000
Grade B, with a score of 22.5

Section   Field    Value  Band  Points  Weighted
Delivery  on_time  91.5   poor      15      22.5
Score                                       22.5

Reasons:
1. Too many late deliveries (lost 22.5)
```
demo/main.stet is a longer example.

## Calls
| Call | What it does |
|-|-|
| `Card(definition)` | Checks a definition. It fails with a `CardError` if, for example, bands overlap or a knockout could never apply. |
| `Card.from_json(text)` | The same, from JSON with the same names. A condition is written as `{"range": {"below": 95}}`, `{"one_of": ["gold"]}` or `{"flag": true}`. |
| `card.rate(record)` | Returns a `Rating`, with `score`, `grade`, `grade_by_points`, `contributions`, `adjustments` and `reasons`. |
| `card.bounds(record)` | Returns the `lowest` and `highest` score that the record can still get, the `grades` that it might get, and its `unanswered` fields. |
| `card.finish(record)` | Returns the record with its unanswered fields marked as missing. |
| `rating.statement()`, `rating.to_json()` | Write a rating for a person, or for a program. |
| `reason.wording()` | Returns the card's words for a reason, which is a `:knockout(Knockout)` or a `:loss(Loss)`. |

## How a record is scored
**Values.** A `Record` maps each field to a `:number` (an F64), a `:text`, a `:flag` or `:missing`. `json.decode<Record>(text)` reads one from a flat object, where null is missing. A field that's left out isn't missing but *unanswered*: `bounds` allows for any answer to it, and `rate` refuses the record. Fields that the card doesn't use are ignored.

**Bands.** A band's condition is a `:range`, `:one_of` or `:none_of` some texts, or a `:flag`. Each characteristic also has to say what a missing value earns. A value that's in no band, is of the wrong kind or isn't finite makes `rate` and `bounds` fail with a `RecordError`.

**Sections.** A section's points are added up, held to its `cap` and `floor` if it has them, and then multiplied by its `weight`. Weights and scores are exact decimals with four places, so nothing is rounded. The score earns the first grade whose cutoff it reaches.

**Knockouts.** The first knockout that applies decides the grade, and leaves the score as it is. Text is compared exactly, so `:one_of(["KP"])` doesn't catch `"kp"`. If a field's spelling can't be trusted, knock out `:none_of` the values that you accept.

**Reasons.** The knockouts that apply come first, and then the losses, from the largest down. A loss is how far a characteristic is under its `baseline`, which is its best band unless you give one, times the weight. It's never more than the section's score would gain if all of its shortfalls were made up. So a section at its cap gives no reasons, and losses rank what went wrong but needn't add up to anything.

## What's proved
For every card and record, if the call returns:
- The listed contributions and adjustments add up exactly to the score.
- The score is the weighted sum of the sections' points, each held to its cap and floor. Each characteristic is listed with the points of the band that its value is in, and a missing value with the card's points for missing.
- The first knockout that applies decides the grade and is the first reason. If none applies, the score decides the grade.
- Knockouts come before losses, and losses are positive and go from the largest down.
- However a record is finished, its score is within its earlier bounds, and its grade is one of those listed.
- `rate` refuses a record exactly when a field is unanswered or has a value that the card can't place, and `bounds` exactly when it has such a value.

The claims are in scorecard.stet, proved.stet and on `Rating`, in the terms that src/rules.stet defines.

## What's only tested
- Which losses are listed, their sizes and the order of ties, and that some record reaches each bound. These are compared with a plain model on thousands of random cards.
- Which section each adjustment is listed under, the labels on each line, and any knockouts listed after the first.
- Which definitions are refused, `finish`, the list of unanswered fields, the statement and the JSON.
- That scoring never overflows or panics. A card whose scores could be too large is refused when it's made, and the arithmetic is also checked at run time.
