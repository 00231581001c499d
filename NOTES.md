# Notes

## Open questions about the spec
None.

## Rules that must always hold
1. A garment is reused only if every measurement lies within its alteration limits.
2. Two singers never share a garment that they need altered differently.
3. A garment worn in several scenes is copied or replaced exactly once.
4. Every singer has each garment of their outfits, and it fits them once the sewing is done.
5. The buyer is asked for all the fabric that the replacements take, and nothing is remade while a garment that could be used lies spare.
6. The buyer never sees anyone's measurements, or a garment's sizes.
7. Recasting leaves the earlier production as it was, and no garment is promised to two revivals.
8. Two singers who wear a garment in the same scene, in different roles, never get the same piece.
9. A plan that rests on a measurement that has since changed always says so, to the wardrobe and to the buyer.

## Other rules
- A garment fits as it is if the singer is within the `ease` of each measure's size. That's 0 unless staff set it.
- An alteration is shared only by singers who need exactly the same one. A gown of 700 with an ease of 10 is let out for a waist of 720, and remade for one of 725.
- A new piece is cut for the first singer who needs it, in the order of their ids. Later ones share it if they fit it as it is.
- Keeping a piece that fits comes before saving a remake.
- Lengths don't follow a singer's size. A replacement takes those that staff gave for the garment.
- A production is revived once. To recast it again, revive the latest revival, or delete that and start again.
- A role's singers sing on different nights, so they may share a piece. Each member of a chorus needs a role, but they can all list one garment.
- Two singers are *together* in a garment if they're cast in different roles whose outfits list it in the same scene. That includes two who are both cast in both roles.
- Scenes are the same only if their names are exactly equal. Staff who hand a cloak over within a scene can name its halves differently.
- A singer has one piece of a garment for all of their scenes and roles.
- A revival takes it that its source's sewing was done. It inherits every piece, spare ones too, at the size that the source left it.
- A production that's been revived can't be changed or deleted. Deleting the revival undoes that, as if none of its sewing was done.
- Changing a production's cast, outfits, roles or garments plans the affected garments again, as if none of its sewing was done. So once it's sewn, revive it to bring in another singer.
- Changes to one production take turns, so one that's sent during its revival waits, and is then refused. Work on other productions carries on.
- A cast keeps its singers' measurements as they were. To use new ones, send the cast again.
- A singer is *remeasured* in a production if any measurement that its cast kept for them now has another value, or has been removed, whether or not a garment uses it. One that's been added since doesn't count. The wardrobe is told who, and the buyer only that someone is. That goes for a production that's been revived too.
- A cast has to fill every role. A role that's added later has no singers until the cast is sent again, and the buyer's list counts it in `uncast_roles`.
- A singer can't be deleted while any production's cast has them.
- A garment in the outfits of two roles is handed from one to the other, so singers who aren't together in it share pieces by the same rule as one role's.
- Where singers compete for a piece, one who fits it as it is comes first. Other ties go to the singer with the lower id. Where singers are together, one who loses a piece has another kept or altered, if there's one that they can have, before anything is remade.
- A replacement can be taken in and let out as much as its pattern can, from the size of the singer it's cut for.
- An alteration takes no fabric, and the house's own store of fabric isn't counted.
- Role names are unique within a production. Names have up to 200 characters.
- A production has up to 500 roles, 2,000 outfits, 2,000 garments and 10,000 pieces. A garment has up to 100 pieces, 50 singers and 50 fabrics, of up to 1 km each. An outfit has up to 50 garments, and a role up to 10 singers.
