# Reviews

## 2027-01-07, at 93dd7c5
Tried, through a caller that reads cards and records from JSON:
- 60,000 random cards and records, against a new brute-force model of plans and aims. They had caps, floors, ties, shared grade names, fixed fields, blanks and secret texts. Every answer agreed, and read back from its JSON.
- Odd JSON (repeated and unknown names, exponents, extreme numbers, extra decimal places), empty cards and sections, zero weights, and odd text in aims.
- Cards with 120,000 fields, bands or knockouts, and record texts of up to 8 MB.

No score, grade, reason or step was wrong. Both bugs take unusual input.

### Bug 1: one long text in a record makes `plan` take minutes
**Input.** `country` is "far" for `"US"` (0 points), or "near" for `"DE"` and `"C0"` to `"C19"` (10). A is from 10. One knockout on `country` bans `"C0"` to `"C19"`. There are 120,000 more on `name`, each banning one of `"n0"` to `"n119999"`. The record has `country` as `"US"`, and `name` as a run of `y`. The target is A.

**Right answer.** One step, with the aim `"DE"`, in well under a second. README.md says that a card with 120,000 knockouts is used in good time, and tests/sizes.tests holds `rate` to that with a text of 1 MB. The supplier chooses the text, and no step is on its field.

**What it did.** It gave that step, but took this long:

| Size of `name` | `rate` | `plan` |
|-|-|-|
| 10 bytes | 14 ms | 56 ms |
| 1 MB | 16 ms | 18 s |
| 8 MB | 27 ms | 148 s |
| 1 MB, with only `"C0"` banned and in "near" | 18 ms | 67 ms |

### Bug 2: a plan's text can give an aim that leads to another band
**Input.** `cert` is "held" for `one_of ["ISO\u200e 9001"]` (10 points), and "other" for `none_of` that text (0). A is from 10. The record has `cert` as `"none"`, and the target is A. U+200E is a direction mark, which text pasted from Hebrew or Arabic documents often has.

**Right answer.** An aim that leads to "held" when it's copied, or that shows that it isn't the exact text. That's rule 13, and README.md says that such a mark makes a text like any other. The JSON's aim is right.

**What it did.** The text has `"ISO 9001"` under "Aim for", with the mark dropped and no sign of that. A record with just that value is accepted, lands in "other" and scores 0, where the plan promised 10. Its next plan says to go from `ISO 9001` to `"ISO 9001"`. U+200F and U+061C are dropped too. For the same reason, a band with `"KP\u200e"` shows `"KP"` while `"KP"` is on a ban list, against rule 9.

### For the owner to decide
Each of these is documented or follows from a rule, and was seen.
1. **An aim can be met by the very value that was knocked out.** With "poor" from 0 to under 80, a knockout under 50 and `on_time` as 45, the step says "Now 45, aim for at least 0 and below 80". With `"KP"` banned, and in a band with `"DE"`, it says `Now KP, aim for "KP" or "DE"`. The supplier is told to set off no knockout, but not where one is.
2. **A supplier can test guesses at a ban list.** With `"KP"` and `"IR"` banned, a band of `"DE"`, `"FR"`, `"KP"` and `"IR"` has the aim `"DE" or "FR"`. Put `"IR"` in `tax_id`, which a knockout reads, and the aim gains `or "IR"`. That shows that it's on a list, and offers a banned value. A supplier that knows what a band would hold, such as every country of a region, can also see which were left out.
3. **"Anything but" may not name the text to avoid.** With seven to avoid and the record's value the last, the text says `Now g, aim for anything but "a" or "b" or "c" or "d" or "e" or 2 more`. A quote inside a text misleads too: the one text `a" or "b` is written as two.
4. **A knockout on a common word takes aims from other fields.** A knockout on `sanctioned` being `"yes"` leaves a step from `"no"` to `"yes"` on another field with no aim. This is the open question in NOTES.md.
5. **Very large plans are costly.** 120,000 steps in one section took 14 s, and 10,000 steps in 10,000 sections took 790 MB.

These are as the owner has already settled them. A country of `"kp"`, `"KP\u200e"` or just U+200E gets an A past a knockout on `"KP"` or missing. A knockout to A that's listed first overrides a ban, and its plan says that no steps are needed. If it's listed after the ban and its field is fixed, it puts A out of reach.
