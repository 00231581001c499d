# Notes

## Open questions about the spec
- **When does a garment "fit"?** The spec gives alteration limits, but no line between fitting and needing work. Here each measure of a garment has an `ease`, which is 0 unless staff set it. The garment fits as it is if the singer is within that of its size.
- **Does a larger singer need more cloth?** Here a replacement takes the lengths that staff gave for the garment, whoever it's for. Lengths that followed a singer's size would tell the buyer that size.
- **Can a production be recast twice?** Here it can't, because two revivals would alter the same garments in different ways. Recast the latest revival instead, or delete it and start again.
- **Are a role's singers ever on stage together?** Here they sing on different nights, so they may share a garment. Each member of a chorus needs a role and garments of their own.

## Rules that must always hold
1. A garment is reused only if every measurement lies within its alteration limits.
2. Two singers never share a garment that they need altered differently.
3. A garment worn in several scenes is copied or replaced exactly once.
4. Every singer has each garment of their outfits, and it fits them once the sewing is done.
5. The buyer is asked for all the fabric that the replacements take, and nothing is remade while a garment that could be used lies spare.
6. The buyer never sees anyone's measurements, or a garment's sizes.
7. Recasting leaves the earlier production as it was, and no garment is promised to two revivals.
