# Reviews

## 2027-01-07, at 93dd7c5
Tried, through a caller that reads cards and records from JSON:
- 60,000 random cards and records, against a new brute-force model of plans and aims. They had caps, floors, ties, shared grade names, fixed fields, blanks and secret texts. Every answer agreed, and read back from its JSON.
- Odd JSON (repeated and unknown names, exponents, extreme numbers, extra decimal places), empty cards and sections, zero weights, and odd text in aims.
- Cards with 120,000 fields, bands or knockouts, and record texts of up to 8 MB.

No score, grade, reason or step was wrong. Both bugs take unusual input.

### Bug 1: one long text in a record makes `plan` take minutes
**Input.** `country` is "far" for `"US"` (0 points), or "near" for `"DE"` and `"C0"` to `"C19"` (10). A is from 10. One knockout on `country` bans `"C0"` to `"C19"`. There are 120,000 more on `name`, each banning one of `"n0"` to `"n119999"`. The record has `country` as `"US"`, and `name` as a run of `y`. The target is A.

**Right answer.** One step, with the aim `"DE"`, in well under a second. README.md says that a card with 120,000 knockouts is used in good time, and tests/sizes.tests holds `rate` to that with a text of 1 MB. The supplier chooses the text, and no step is on its field.

**What it did.** It gave that step, but took this long:

| Size of `name` | `rate` | `plan` |
|-|-|-|
| 10 bytes | 14 ms | 56 ms |
| 1 MB | 16 ms | 18 s |
| 8 MB | 27 ms | 148 s |
| 1 MB, with only `"C0"` banned and in "near" | 18 ms | 67 ms |

### Bug 2: a plan's text can give an aim that leads to another band
**Input.** `cert` is "held" for `one_of ["ISO\u200e 9001"]` (10 points), and "other" for `none_of` that text (0). A is from 10. The record has `cert` as `"none"`, and the target is A. U+200E is a direction mark, which text pasted from Hebrew or Arabic documents often has.

**Right answer.** An aim that leads to "held" when it's copied, or that shows that it isn't the exact text. That's rule 13, and README.md says that such a mark makes a text like any other. The JSON's aim is right.

**What it did.** The text has `"ISO 9001"` under "Aim for", with the mark dropped and no sign of that. A record with just that value is accepted, lands in "other" and scores 0, where the plan promised 10. Its next plan says to go from `ISO 9001` to `"ISO 9001"`. U+200F and U+061C are dropped too. For the same reason, a band with `"KP\u200e"` shows `"KP"` while `"KP"` is on a ban list, against rule 9.

### For the owner to decide
Each of these is documented or follows from a rule, and was seen.
1. **An aim can be met by the very value that was knocked out.** With "poor" from 0 to under 80, a knockout under 50 and `on_time` as 45, the step says "Now 45, aim for at least 0 and below 80". With `"KP"` banned, and in a band with `"DE"`, it says `Now KP, aim for "KP" or "DE"`. The supplier is told to set off no knockout, but not where one is.
2. **A supplier can test guesses at a ban list.** With `"KP"` and `"IR"` banned, a band of `"DE"`, `"FR"`, `"KP"` and `"IR"` has the aim `"DE" or "FR"`. Put `"IR"` in `tax_id`, which a knockout reads, and the aim gains `or "IR"`. That shows that it's on a list, and offers a banned value. A supplier that knows what a band would hold, such as every country of a region, can also see which were left out.
3. **"Anything but" may not name the text to avoid.** With seven to avoid and the record's value the last, the text says `Now g, aim for anything but "a" or "b" or "c" or "d" or "e" or 2 more`. A quote inside a text misleads too: the one text `a" or "b` is written as two.
4. **A knockout on a common word takes aims from other fields.** A knockout on `sanctioned` being `"yes"` leaves a step from `"no"` to `"yes"` on another field with no aim. This is the open question in NOTES.md.
5. **Very large plans are costly.** 120,000 steps in one section took 14 s, and 10,000 steps in 10,000 sections took 790 MB.

These are as the owner has already settled them. A country of `"kp"`, `"KP\u200e"` or just U+200E gets an A past a knockout on `"KP"` or missing. A knockout to A that's listed first overrides a ban, and its plan says that no steps are needed. If it's listed after the ban and its field is fixed, it puts A out of reach.

## 2027-01-07, second review, at 4c61e42
The code hasn't changed since the review above, so its two bugs still stand. This one looked at the checks on a card, at bounds, at statements, and at using one card for many records. Tried, from a project that adds the package with `stet add`:
- 40,000 random cards against a new brute-force model, with edges at neighboring floats, at both zeros and at the largest numbers, and with listed blanks. The 22,901 sound ones were accepted, and the rest refused. On 85,173 records, some way of finishing reached each bound, and none got a score or a grade outside them. Every statement's rows added up, and each of 8,418 plans could be made and kept its promise.
- Nulls, repeated names and wrong forms in a card's JSON. Records with escapes, bad UTF-8 or deep nesting, and inside a caller's own JSON. Control characters in aims.
- README.md's example, tasks that share a card, and building or changing a `Card` without its checks, which doesn't compile.
- Statements of 120,000 rows, and batches of up to 300,000 records.

No score, grade, bound or step was wrong. There's one new bug, of speed.

### Bug 3: a batch of records takes minutes on a card with a long list
**Input.** The list is the 120,000 texts `"000000.example"` to `"119999.example"`, as in tests/sizes.tests. `domain` is "listed" for `one_of` the list (0 points), or "other" for `none_of` it (5). `demo` is "no" if false (0), or "yes" if true (10). One knockout bans the list on `domain`. A is from 10. Make the card once. Then rate 300,000 leads, which have `demo` false and `domain` from `"120000.example"` up, or plan for A on the first 10,000.

**Right answer.** The same ratings and plans, in a few seconds. SPEC.md names sales leads and data quality, which are scored in bulk, and README.md says that a card with 120,000 texts is "made and used in good time". Each record only has one short text to look up.

**What it did.** In a `stet build`, without the time to read the card or the records:

| Texts in the list | `rate`, 300,000 records | `plan` and `to_json`, 10,000 records |
|-|-|-|
| 10 | 0.11 s | 0.03 s |
| 120,000 | 199 s | 94 s |

One call takes 0.7 ms or 9 ms, so this only hurts in bulk. With no characteristic on `domain`, so that only the knockout has the list, it's 0.08 ms or 1.4 ms.

### For the owner to decide
Each of these is documented or follows from a rule, and was seen.
1. **A missing value is blamed in the words for a bad one.** With `on_time` missing (10 points, against a best of 40), the reason is "Too many late deliveries (lost 30)", though nothing is known of any delivery. The table says "missing", but the `Loss` doesn't, and a card has no other wording to give. That's hard to defend to a supplier.
2. **A loss can be for not having a banned value.** `discount` earns 0 under 10, 10 from 10 and 30 from 50, and a knockout bans 50 and up. A record with 40 is told "Discount too small (lost 20)", though its plan says that 10 is the highest score that it can reach. Unanswered, its bounds go up to 30 and list A, which is from 30 and which no answer gets. A `baseline` would mend the reason, but nothing tells the card's author to give one.
3. **Under a floor, a reason that gains nothing can outrank one that reaches the grade.** A section with a floor of 0 has `a` at -30 (best 0) and `b` at -100 (best 40). Another has `c` at 0 (best 20), and A is from 20. The reasons are `b` (lost 40), `a` (30) and `c` (20). Mending `a` leaves the score at 0, and mending `c` earns the A. Near a cap it's the card's order that decides: with a cap of 40, `a` at 35 of 40 comes before `b` at 0 of 40, as both "lost 5".
4. **Every text that's written in an aim may set off a knockout.** The band "gold" lists `"a"` to `"e"` and then `"gold"`, and a knockout allows only `"gold"` and `"bronze"`. From `"bronze"`, the text says `"a" or "b" or "c" or "d" or "e" or 1 more`. Only the unnamed one works, and a supplier that takes `"a"` goes from C to F. Rule 14 holds for the JSON's aim alone.
5. **A ban list that becomes empty gets the whole card refused.** A knockout with `{"one_of": []}` fails with "tests for a value that it can't have", even if `if_missing` is true and so it can still apply. README.md only says that a knockout that could never apply is refused.
6. **Long whole numbers are rounded without warning.** A knockout on an `id` from 9007199254740993 to the same also knocks out 9007199254740992, and a statement shows 12345678901234567890 as 12345678901234567000. Numbers are F64s, so such ids have to be texts.
7. **Each knockout's reason has the record's whole text.** 1,000 knockouts that all apply to one text of 1 MB gave a rating whose JSON was 1 GB.
