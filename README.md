# scorecard
A Stet package that gives a supplier, a sales lead or a data set a score that you can defend. It adds up points from banded characteristics, applies section caps and knockout rules, and returns a grade with the ranked reasons that points were lost. It also gives bounds on the score of an unfinished record, and a plan for reaching a better grade.

Add it to your project with `stet add PATH/TO/THIS/FOLDER acme/scorecard`, where `acme` is any scope that you like.

```stet
import acme/scorecard { Band, Card, Characteristic, Definition, Grade, Knockout, Range, Record, Section }

fn main() {
  on_time = Characteristic {
    field: "on_time",
    reason: "Too many late deliveries",
    bands: [
      Band("poor", :range(Range { at_least: 0.0, below: 95.0 }), 15),
      Band("good", :range(Range { at_least: 95.0, at_most: 100.0 }), 40),
    ],
    if_missing: 10,
  }

  card = Card(Definition {
    sections: [Section { name: "Delivery", weight: 1.5, cap: 30, characteristics: [on_time] }],
    knockouts: [
      Knockout { field: "banned", when: :flag(true), if_missing: true, grade: "F", reason: "Banned" },
    ],
    grades: [Grade { name: "A", at_least: 40 }],
    lowest_grade: "B",
  })

  var record = Record.of_pairs([("banned", :flag(false))])
  bounds = card.bounds(record)
  Console.print("So far: {bounds.lowest} to {bounds.highest}")

  record["on_time"] = :number(91.5)
  Console.print(card.rate(record).statement())
  Console.print(card.plan(record, "A", fixed: ["banned"]).statement())
}
```
```text
So far: 15.0000 to 45.0000
Grade B, with a score of 22.5

Section   Field    Value  Band  Points  Weighted
Delivery  on_time  91.5   poor      15      22.5
Score                                       22.5

Reasons:
1. Too many late deliveries (lost 22.5)

To reach grade A, take these steps, with values that set off no knockout.

Step  Field    Now   Move to  Aim for                      Gain
1     on_time  91.5  good     at least 95 and at most 100  22.5

You would then have grade A, with a score of 45.
```
demo/main.stet is a longer example.

## Calls
| Call | What it does |
|-|-|
| `Card(definition)` | Checks a definition. It fails with a `CardError` if, for example, bands overlap or a knockout could never apply. |
| `Card.from_json(text)` | The same, from JSON with the same names. A condition is written as `{"range": {"below": 95}}`, `{"one_of": ["gold"]}` or `{"flag": true}`. |
| `card.rate(record)` | Returns a `Rating`, with `score`, `grade`, `grade_by_points`, `contributions`, `adjustments` and `reasons`. |
| `card.bounds(record)` | Returns the `lowest` and `highest` score that the record can still get, the `grades` that it might get, and its `unanswered` fields. |
| `card.plan(record, target, fixed)` | Returns an `Advice`, which is a `:plan(Plan)` for reaching the grade `target`, or `:out_of_reach(OutOfReach)`. `fixed` lists the fields that can't change, and may be left out. |
| `card.finish(record)` | Returns the record with its unanswered fields marked as missing. |
| `rating.statement()`, `rating.to_json()` | Write a rating for a person, or for a program. |
| `advice.statement()`, `advice.to_json()` | The same for either answer of `plan`. In JSON, `"type"` is `"plan"` or `"out_of_reach"`. |
| `reason.wording()` | Returns the words for a reason, which is a `:knockout(AppliedKnockout)` or a `:loss(Loss)`. |

## How a record is scored
**Values.** A `Record` maps each field to a `:number` (an F64), a `:text`, a `:flag` or `:missing`. `json.decode<Record>(text)` reads one from a flat object, where null is missing. A field that's left out isn't missing but *unanswered*: `bounds` allows for any answer to it, and `rate` refuses the record. Fields that the card doesn't use are ignored.

**Bands.** A band's condition is a `:range`, `:one_of` or `:none_of` some texts, or a `:flag`. Each characteristic also has to say what a missing value earns. A value that's in no band, is of the wrong kind or isn't finite makes `rate` and `bounds` fail with a `RecordError`.

**Blanks.** A text is blank if it's empty, or has only Unicode spaces, line breaks, tabs and zero-width characters (U+200B to U+200D, U+2060 and U+FEFF). **No other invisible character counts.** So a cell with just a direction mark (U+200E) or a soft hyphen (U+00AD) looks empty, but is a text like any other, and gets past a knockout on a missing value. `rate` and `bounds` fail with `:blank(field)` on a blank in any field that the card uses, even if a knockout applies, or with `:wrong_kind` where a number or a flag is expected. Nothing is trimmed or turned into missing, even by `finish`, so mark an empty cell as `:missing` yourself. To give a blank a meaning, list that exact text in a `:one_of` or `:none_of` of a band or a knockout on its field. All of that field's bands and knockouts then treat it like any other text.

**Sections.** A section's points are added up, held to its `cap` and `floor` if it has them, and then multiplied by its `weight`. Weights and scores are exact decimals with four places, so nothing is rounded. The score earns the first grade whose cutoff it reaches.

**Knockouts.** The first knockout that applies decides the grade, and leaves the score as it is. **A milder knockout that's listed first overrides a harsher one,** so put the one that matters most at the top. Text is compared exactly, so `:one_of(["KP"])` doesn't catch `"kp"`. If a field's spelling can't be trusted, knock out `:none_of` the values that you accept. A knockout's reason has just its `field`, the record's `value` for it, the forced `grade` and its wording, so a rating doesn't give away a ban list.

**Reasons.** The knockouts that apply come first, and then the losses, from the largest down. A loss is how far a characteristic is under its `baseline`, which is its best band unless you give one, times the weight. It's never more than the section's score would gain if all of its shortfalls were made up. So a section at its cap gives no reasons, and losses rank what went wrong but needn't add up to anything. In a section that's under its floor, mending one loss alone may gain less than it shows.

**Wordings.** A reason has the card's wording, unless its value is missing. Then it says `No value for FIELD`, be it a loss or a knockout, and so does a plan or an out-of-reach answer. A knockout that tests only for a missing value, and so has no `when`, keeps the card's wording.

## How a plan is made
**Steps.** A band is *open* if some value in it sets off no knockout. A step moves one field to an open band, or for a field that only knockouts read, asks for a value that sets off none. No step changes a fixed field or makes a value missing, and none counts on a knockout that raises the grade.

**The target** is a grade that points can earn, and the lowest of them if several share its name. If the record's grade is already that or a higher one, even by a knockout, the plan has no steps. Otherwise:
1. Each field on which a knockout applies gets a step, even if that keeps its band or costs points.
2. The plan adds the fewest other steps that bring the score to the target's cutoff, with every step in its best open band. The lowest grade has no cutoff.
3. Of such plans, it takes the highest score. In a tie it prefers more steps in earlier sections, then the fields in a section that gain more before any cap or floor, and then the card's order.
4. The steps for knockouts come first, in the order of the rating's reasons, and then the others in the card's order.
5. From the last step to the first, each is eased to the open band with the fewest points that still reaches the cutoff, and earns no less than the field does now. If there's none, it stays in its best. Of equal bands, it takes the first on the card.

**To reach a target is to earn it by points, with no knockout left, even one that would raise the grade.** Say that a supplier is barred by its country, and that a later knockout makes it an A as a partner. Changing the country alone would get it an A, but the plan also asks it to stop being a partner and earn the points. If `partner` is fixed, A is out of reach.

**Aims.** A step's `aim` says what values will put the field in its new band, and the present value never meets it. A step for a field that only knockouts read has none.
- A range leaves out what its field's knockouts take, since their numbers aren't secret. If that splits it, the aim is the first stretch above the present value, or else the last. For a missing value, it's the first.
- Texts to choose from leave out each that sets off a knockout on that field.
- Texts to avoid begin with the present value, unless it's missing, and name it once. Other banned texts stay secret, so **an aim of this kind may still allow a banned text,** and so may `any text`. No value that meets another kind of aim sets off a knockout.

In JSON, `"aim"` has the form of a condition on a card, and is left out if there's none. In the text it's under "Aim for", if any step has one, as in `at least 80 and below 95`, `yes`, `"gold" or "silver"` or `anything but "failed"`. Texts after the fifth are counted, and a long one is cut as a value is. Inside the quotes, `"` and `\` get a backslash, and a control character, a line break or a direction mark is written as `\u` and four hex digits, as in `"D\u200eE"`. The JSON has all the texts, whole.

**An aim leaves out any text that a knockout lists,** whether to ban it or to allow it, and on any field. The exceptions are the record's own values in the fields that the card uses, and a text that's the whole of one of the card's names or wordings. So if `"KP"` is banned, the band `:one_of(["KP", "DE"])` has the aim `"DE"`, and for a missing value, `:none_of(["KP"])` has `any text`. A step has no aim if that leaves nothing to choose that sets off no knockout, or if a text to avoid can't be shown and isn't ruled out anyway. So a field with a list of allowed texts seldom gets an aim. **Use a flag for a yes-or-no field,** since a knockout on the text `"yes"` hides that text from other fields' aims.

**The answer.** A `Plan` has its `target`, its `steps`, and the `score` and `grade` after them. A `Step` has its `field`, the present `value`, the new `band` if the field is scored, its `aim` if it has one, the wording of each knockout that it `clears`, and its `gain`, which is the change in the score once the steps before it are made. An `OutOfReach` has its `target`, the wording of the `knockouts` that apply and that no step can clear, and the `highest` score that steps can reach while clearing all the others. Neither has a knockout's list.

**Refusals.** `plan` fails with the same `RecordError` as `rate`, or with a `PlanError`, which is `:unknown_target(name)` or `:unknown_field(field)`.

## Speed
**Make a card once, and use it for every record.** Making it sorts and sifts its lists, which takes about 0.15 s for 120,000 texts. After that their length hardly matters: on such a card, 300,000 ratings take about half a second, and 10,000 plans less than that. A call still goes through the card's bands and knockouts, so one long list is quicker than a knockout for each text, and an aim costs as much as the texts that it names.

A plan of 1,000 steps takes some tens of milliseconds. Time grows with the number of characteristics times the number of steps, and memory with the number of sections times the number of steps. So 10,000 steps in 10,000 sections take about a second and 900 MB.

## Limits
- **A best band that's knocked out still sets the baseline and the bounds.** If `discount` earns 30 from 50 up, and a knockout bans 50 and up, a record is blamed for not earning the 30, and its bounds may list a grade that no answer gets. Give such a characteristic a `baseline` to mend the reason.
- **An empty `one_of` is refused,** in a band or a knockout, even if the knockout also applies to a missing value. When a ban list becomes empty, remove its knockout, or leave out its `when` to keep it for missing values.
- **Very long ids have to be texts.** A number is an F64, so a whole number past 9,007,199,254,740,992 may be rounded without warning, and a knockout on one id would catch its neighbor.

## What's proved
These hold for every card and record. They're about the answers that the calls return. What's read from JSON, and what's written as JSON or as text, is only tested.

**The score**
- The listed contributions and adjustments add up exactly to the score, which is the weighted sum of the sections' points, each held to its cap and floor.
- No value is in two bands of a characteristic. Each characteristic is listed once, under its own section, with its value and the label and points of the band that the value is in. A missing value is listed with no band, and the card's points for missing.
- A section has an adjustment exactly when its cap or floor changed its points. What's listed under a section's name adds up to what it counts for, so it never passes the cap or the floor.

**The grade and the reasons**
- The first knockout that applies decides the grade and is the first reason. If none applies, the grade is that of the highest cutoff that the score reaches.
- The reasons are every knockout that applies, in the card's order, and then every loss, from the largest down, with ties in the card's order. Each loss has its own section, field and wording, and the size that's given under Reasons above.
- A knockout's reason is just its field, grade and wording, and the record's own value for that field, so it has nothing else from the knockout's list.
- In a rating, a reason about a missing value says `No value for FIELD`, unless it's a knockout that tests only for a missing value. Every other reason has the card's wording. That a plan or an out-of-reach answer repeats those words is only tested.
- No loss blames a characteristic that earned its baseline, or is for more than it fell short, or for more than its section is under its cap. If reaching some baselines would raise the score, at least one loss is listed.

**Bounds**
- However a record is finished, its score is within its earlier bounds, and its grade is one of those listed. The bounds are the scores with the worst and the best points for each unanswered field.
- A knockout's grade is listed only if it applies or its field is unanswered, and no earlier knockout applies. Any other grade is listed only if no knockout applies, and a score within the bounds earns it. None is listed twice.
- Once a knockout has settled the grade, only that grade is listed. A finished record's bounds are just its score and its grade.
- `unanswered` has exactly the fields that the card uses and the record lacks. `finish` marks those as missing and changes nothing else, so any record that has bounds can then be rated.

**Plans**
- If the record's grade is already the target or a higher one, the plan has no steps, and the record's own score and grade. Otherwise it has a step for each field on which a knockout applies, and its score reaches the target's cutoff.
- Any values that are in the steps' bands and set off no knockout get exactly the plan's score and grade, if the card accepts them. That there are such values, so that each step can be made, is only tested.
- Each gain is the change in the score once the steps before it are made. No field has two steps, no fixed field has one, and each step shows the record's own value.
- No fewer changes would earn the target by points with no knockout left, and it's called out of reach only if no changes would. A change can't touch a fixed field, or make a value missing.

**Aims**
- Any value that meets a step's aim, is accepted by the card and sets off no knockout is in that step's band. That's the whole `aim`, as the JSON has it. A plan's text may show less: it stops at five texts, and cuts long ones.
- If a step can be made, some such value meets its aim. The record's present value never does.
- No value that meets a range, a flag or texts to choose from sets off a knockout on its field. One that meets texts to avoid, or `any text`, may.
- No text in an aim is on a knockout's list, unless it's one of the card's names or wordings, or the record's value in any field that the card uses. A supplier may still work out part of a list, from what an aim leaves out or by putting a guess in another field.
- If a step can be made and its band has no secret text, it has an aim. Texts to avoid are then the present value, unless it's missing, and the band's other texts. Any other aim is exactly the band's condition, if no knockout takes part of the band. A step with no band has no aim.

**Refusals**
- `rate` refuses a record exactly when a field is unanswered or has a value that the card can't place, and `bounds` exactly when it has such a value.
- A blank in a field that the card uses is such a value, unless a band or a knockout on that field lists that exact text. So it gets no score, grade or bounds.
- `plan` refuses exactly when `rate` would, when points can't earn the target, or when the card doesn't use a fixed field.
- A `Card` has the definition that it was given. Its sections and scored fields have different names, each characteristic's bands have different labels, its cutoffs fall, no weight is negative, and no floor is above its cap.
- `Card(definition)`, `Card.from_json`, `rate`, `bounds`, `plan`, `finish`, `statement` and `to_json` never overflow or panic, unless memory runs out.

The claims are in scorecard.stet, proved.stet and on `Rating`, in the terms that src/rules.stet, src/plan_rules.stet, src/aim_rules.stet and src/headroom.stet define. Except for ruling out panics, they start from a `Definition` and a `Record`, and stop at a `Rating`, a `Bounds` or an `Advice`.

## What's only tested
These are tested by examples, and against a plain model (tests/plain.tests and tests/plain_plans.tests) on random cards that have every form of band and knockout, and their own scales of grades.
- That a sound definition is accepted, and the checks on a definition that aren't listed above, such as that each band and knockout can apply and that a baseline is within reach.
- That some real answers reach each bound, and the order of `grades` and `unanswered`.
- That each step of a plan can be made, and that `plan` always finishes.
- That an aim which leaves texts out keeps all the others in the card's order, and is withheld only where it has to be.
- Which stretch of a split range an aim gives, that it's all of that stretch, and how its edges are put.
- That any text of up to 80 characters can be read back from how it's written in an aim, so that no two look the same to a program. Some still may to a person, such as two that differ by a zero-width space.
- Which of the shortest plans is given, the order of its steps, how far they're eased and the wordings that they clear. So are the `knockouts` and the `highest` score of a target that's out of reach.
- Which error a refusal gives, and its wording.
- Which characters are blank. The code and the claims both go by Stet's `is_blank`.
- What's read from JSON, what's written to it, and what a statement says, including that neither shows a knockout's list. Reading or writing a `Record` or a `Bounds` isn't proved not to panic.
- That a card with 120,000 texts, bands, knockouts, fields or grades is made and used in good time, and that one with 1,000 characteristics gets a plan of 1,000 steps within a second.
- That a long list doesn't slow a batch of ratings, bounds or plans, and that a value of some megabytes doesn't hold a call up for a second.
