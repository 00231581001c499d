# Notes

## Open questions about the spec
- **When does a garment "fit"?** The spec gives alteration limits, but no line between fitting and needing work. Here each measure of a garment has an `ease`, which is 0 unless staff set it. The garment fits as it is if the singer is within that of its size.
- **May two singers share an alteration that's close enough for both?** Here they can't, since each is taken to need their exact size. With a gown of 700 and an ease of 10, it's let out for a waist of 720 and remade for one of 725, though the first would fit both. Allowing it would save fabric, but reads "altered differently" more loosely.
- **Should new pieces be cut so that the most singers share them?** Here each is cut for the first singer who needs one. With an ease of 10, waists of 890, 900 and 910 get two gowns, but only one if the 900 has the lowest id. Nor is the stock given out with an eye to who could share a new piece.
- **Is keeping a piece worth a remake?** Here a singer who fits a piece as it is always keeps one. So another who could only wear that piece gets a new one, even if a spare could be altered for the first.
- **Does a larger singer need more cloth?** Here a replacement takes the lengths that staff gave for the garment, whoever it's for. Lengths that followed a singer's size would tell the buyer that size.
- **Can a production be recast twice?** Here it can't, because two revivals would alter the same garments in different ways. Recast the latest revival instead, or delete it and start again.
- **Are a role's singers ever on stage together?** Here they sing on different nights, so they may share a garment. Each member of a chorus needs a role and garments of their own.
- **What if two roles wear one garment in the same scene?** Here their singers may be given the same piece, with no warning, so the buyer isn't asked for a second. A scene's name is only a label. The service could refuse such an outfit, or give each singer a piece.
- **Should staff be told when a cast's measurements are out of date?** Here they aren't. If a waist is corrected from 700 to 900, the plan still keeps the gown and the buyer's list stays empty, until the cast is sent again.

## Rules that must always hold
1. A garment is reused only if every measurement lies within its alteration limits.
2. Two singers never share a garment that they need altered differently.
3. A garment worn in several scenes is copied or replaced exactly once.
4. Every singer has each garment of their outfits, and it fits them once the sewing is done.
5. The buyer is asked for all the fabric that the replacements take, and nothing is remade while a garment that could be used lies spare.
6. The buyer never sees anyone's measurements, or a garment's sizes.
7. Recasting leaves the earlier production as it was, and no garment is promised to two revivals.

## Other rules
- A revival takes it that its source's sewing was done. It inherits every piece, spare ones too, at the size that the source left it.
- A production that's been revived can't be changed or deleted. Deleting the revival undoes that, as if none of its sewing was done.
- Changing a production's cast, outfits, roles or garments plans the affected garments again, as if none of its sewing was done. So once it's sewn, revive it to bring in another singer.
- Changes to one production take turns, so one that's sent during its revival waits, and is then refused. Work on other productions carries on.
- A cast keeps its singers' measurements as they were. To use new ones, send the cast again.
- A cast has to fill every role. A role that's added later has no singers until the cast is sent again, and the buyer's list counts it in `uncast_roles`.
- A singer can't be deleted while any production's cast has them.
- A garment in the outfits of two roles is handed from one to the other, so their singers share pieces by the same rule as one role's.
- Where singers compete for a piece, one who fits it as it is comes first. Other ties go to the singer with the lower id.
- A replacement can be taken in and let out as much as its pattern can, from the size of the singer it's cut for.
- An alteration takes no fabric, and the house's own store of fabric isn't counted.
- Role names are unique within a production. Names have up to 200 characters.
- A production has up to 500 roles, 2,000 outfits, 2,000 garments and 10,000 pieces. A garment has up to 100 pieces, 50 singers and 50 fabrics, of up to 1 km each. An outfit has up to 50 garments, and a role up to 10 singers.
