// Where to find the claim for each rule in NOTES.md. A rule that spans several calls, or says what
// harm can't happen, is a proof in promises/. The package's users can't import any of this.
//
//  1 Lines add up              the claims on Rating, in src/ratings.stet
//  2 Missing isn't zero        promises/ratings: missing_gets_its_own_points
//  3 A knockout decides        Card.rate, by rules.follows_first_knockout
//  4 Reasons are fair          promises/ratings: no_false_blame and no_silent_loss
//                              the claims on Rating, for their order
//  5 Bounds hold               promises/bounds: bounds_hold
//  6 Caps hold                 promises/ratings: listed_section_keeps_its_limits
//  7 No band is guessed        promises/ratings: value_gets_its_band, and when Card.rate succeeds
//  8 Blanks earn nothing       promises/ratings: blank_gets_nothing
//  9 Lists stay secret         promises/ratings: reason_gives_no_list_away
//                              promises/aims: aim_gives_no_list_away
// 10 A plan is kept            promises/plans: plan_keeps_its_promise
// 11 No shorter plan           promises/plans: no_shorter_way
// 12 Fixed fields and gains    Card.plan, by plan_rules.are_allowed and has_exact_gains
// 13 An aim finds its band     promises/aims: aim_leads_to_its_band
// 14 An aim can be met         Card.plan, by aim_rules.can_be_followed
// 15 An aim is a change        promises/aims: aim_asks_for_a_change
// 16 An aim is clear           promises/aims: aim_sets_off_no_knockout
// 17 Missing isn't called bad  promises/ratings: missing_value_is_not_called_bad
// 18 Aims are written apart    only tested, in tests/written_aims.tests
//
// README.md says where the proofs stop, and what's only tested.

part promises/ratings, promises/bounds, promises/plans, promises/aims, promises/lemmas

import ./scorecard {
  Adjustment, Band, Card, Characteristic, Contribution, Definition, Grade, Rating, Record, Section,
  Step,
}
import ./src/aim_rules
import ./src/plan_rules
import ./src/rules { LossLine }
