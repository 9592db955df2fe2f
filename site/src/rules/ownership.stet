// Whether a guide is hers, or only came with the example. A Clear or a restore keeps what her own
// guides were told, so that they can be called off, and forgets the rest.
//
// It goes by the guide's id, of which there are three kinds:
// - The example's four guides have the ids 1 to 4.
// - A guide whom she adds gets a random id. So does one whom she types over an example guide, and
//   `Plan.replacements` then notes whose place they took.
// - An earlier version of the page left a typed-over guide with the example guide's id. They get a
//   negative one as the plan is read, in mending.stet.
import ./example { example_guides, is_example_guide }
import ./guide { Guide, GuideId }
import ./saved { Saved }

pub type Standing =
  | own       // They aren't one of the example's.
  | kept      // One of the example's, whom she's taken to have kept.
  | made_up   // One of the example's, while it's still just an example.
  | replaced  // One of the example's, who has been typed over and so was never coming.

// Any plan that isn't the example counts as having kept its guides, whether she pressed "Keep this
// one" or started her own. If she then restores the example, `own_guides` has those who stay kept.
pub fn standing_of(saved: Saved, id: GuideId) -> Standing {
  claim (result == :own) == not is_example_guide(id)
  claim (result == :replaced) == (is_example_guide(id) and saved.plan.has_replaced(id))

  if not is_example_guide(id) { return :own }
  if saved.plan.has_replaced(id) { return :replaced }
  if not saved.is_example or saved.own_guides.has(id) { :kept } else { :made_up }
}

pub fn is_hers(saved: Saved, id: GuideId) -> Bool {
  claim result or is_example_guide(id)

  standing_of(saved, id) is :own | :kept
}

// It's false only for the example, with no guide of hers in it or in what guides were told.
pub fn may_have_her_guides(saved: Saved) -> Bool {
  guides = saved.plan.guides + saved.told.map(it => it.guide)
  not saved.is_example or not saved.own_guides.is_empty() or guides.any(it => is_hers(saved, it.id))
}

// They have an example guide's id, but not that guide's name and contact, and so need an id of
// their own.
pub fn is_typed_over(guide: Guide) -> Bool {
  example_guides()
    .any(it => it.id == guide.id and (it.name, it.contact) != (guide.name, guide.contact))
}

// The new id follows from the old, so that they're the same person in this browser and in each
// backup. No random id is negative.
pub fn mended_id(example_id: GuideId) -> GuideId { GuideId(-Int(example_id)) }
