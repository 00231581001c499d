# Notes

## Open questions about the spec
None.

## Rules that must always hold
1. A garment is reused only if every measurement lies within its alteration limits.
2. Two singers never share a garment that they need altered differently.
3. A garment worn in several scenes is copied or replaced exactly once.
4. Every singer has each garment of their outfits, and it fits them once the sewing is done.
5. Nothing is remade for a singer while a garment that they could use lies spare.
6. The buyer never sees anyone's measurements, or a garment's sizes.
7. Recasting leaves the earlier production as it was, and no garment is promised to two revivals.
8. Two singers who wear a garment in the same scene, in different roles, never get the same piece.
9. A plan that rests on a measurement that has since changed always says so, to the wardrobe and to the buyer.
10. A piece that's recorded as sewn is never forgotten, unless staff change that garment's stock or delete the garment.
11. The buyer is asked for all the fabric that's needed or used and isn't yet ordered, and for no more. Recording sewing never changes that amount.
12. A scene is renamed in all of its outfits, or in none.
13. Renaming a scene changes no other production.
14. An alteration that's recorded with its number marks that piece, or none.
15. If nothing about a garment or its singers has changed, planning it again never asks for more fabric, and a revival sews none of it.
16. Sending a cast twice is the same as sending it once.

## Other rules
- A garment fits as it is if the singer is within the `ease` of each measure's size. That's 0 unless staff set it.
- An alteration is shared only by singers who need exactly the same one. A gown of 700 with an ease of 10 is let out for a waist of 720, and remade for one of 725.
- A new piece is cut for the first singer who needs it, in the order of their ids. Later ones share it if they fit it as it is.
- Keeping a piece that fits comes before saving a remake, except in a garment that's unchanged.
- Lengths don't follow a singer's size. A replacement takes those that staff gave for the garment.
- A production is revived once. To recast it again, revive the latest revival, or delete that and start again.
- A role's singers sing on different nights, so they may share a piece. Each member of a chorus needs a role, but they can all list one garment.
- Two singers are *together* in a garment if they're cast in different roles whose outfits list it in the same scene. That includes two who are both cast in both roles.
- Scenes are the same only if their names are exactly equal. Staff who hand a cloak over within a scene can name its halves differently.
- A singer has one piece of a garment for all of their scenes and roles.
- A revival takes it that its source's sewing was done. It inherits every piece, spare ones too, at the size that the source left it. It starts with no sewing or orders recorded.
- A production that's been revived can't be changed or deleted, until its revival is. Its sewing can still be recorded, and its orders added or deleted, which doesn't change the revival.
- A production that has a sewn piece or an order can't be deleted. Used fabric alone doesn't stop that.
- Changing a production's cast, outfits, roles or garments plans the affected garments again, from their stock. That includes the sewing that's been recorded, and no other.
- Renaming a scene is the exception, and leaves the pieces, their work and the buyer's list as they were. Renaming it to a name that's in use joins the two scenes. If that puts singers who share a piece together, it isn't refused. Their garment is planned again, and no other is. The whole rename is refused if that plan would go over a quota.
- Renaming a scene doesn't send the cast again, so anyone who's remeasured still is.
- A garment is *unchanged* if its pattern, stock, singers, their measurements and who's together are as when it was last planned, apart from recorded sewing. Only the pattern's measures count, in any order. Its plan stays as it is, unless sewing has been recorded since. Even then it stays if a new plan would have more remakes, or work where there was none, whatever the rules on ties and on keeping a piece that fits.
- A plan that an earlier version saved counts as unchanged, with sewing since, if it still suits just the garment's singers. So does a revival's source's, as it is once its sewing is done.
- Changes to one production take turns, so one that's sent during its revival waits, and is then refused, unless it's sewing or an order. Work on other productions carries on.
- A cast keeps its singers' measurements as they were. To use new ones, send the cast again.
- A singer is *remeasured* in a production if any measurement that its cast kept for them now has another value, or has been removed, whether or not a garment uses it. One that's been added since doesn't count. The wardrobe is told who, and the buyer only that someone is. That goes for a production that's been revived too.
- A cast has to fill every role. A role that's added later has no singers until the cast is sent again, and the buyer's list counts it in `uncast_roles`.
- A singer can't be deleted while any production's cast has them.
- A garment in the outfits of two roles is handed from one to the other, so singers who aren't together in it share pieces by the same rule as one role's.
- Where singers compete for a piece, one who fits it as it is comes first. Other ties go to the singer with the lower id, even if that takes more fabric. One who loses a piece has another kept or altered, if there's one that they can have, before anything is remade.
- A replacement can be taken in and let out as much as its pattern can, from the size of the singer it's cut for.
- Recording a piece as sewn makes it `keep` for all of its singers, and puts it in stock at that fit. An altered piece keeps its place and its limits. A new one joins the end of the stock, and the other remakes follow it in their order. Nobody's piece and no other work changes, until the garment is next planned.
- Recording a piece that's already `keep` changes nothing, not even `was_sewn`. Recording for a singer who has no piece with that fit, or who doesn't exist, gets `plan_changed`. So does an `altered_number` that isn't that piece's, even if it's `keep`, and any number for a remake. A null counts as none.
- A piece's `was_sewn` stays true in that production, whatever work it's later given.
- A singer who's keeping a sewn piece *holds* it, even if it was sewn for someone else. They go on keeping it, ahead of anyone else, while they wear the garment and fit it as it is. That's so even where moving them would save a remake. A hold that has ended doesn't come back by itself.
- Of two holders of a piece who come to be together, the lower id keeps it. One who has lost it takes it from nobody else.
- Others can share a piece that's held, if they fit it as it is. One that nobody holds is ordinary stock.
- When a garment is given a `stock`, a piece stays sewn, and held, just when its place and its fit are the same. If `stock` is left out, the pattern can't change in any way, unless nothing is in stock.
- Two fits, or two patterns, are the same whatever order they list their measures in.
- Recording a remake adds the lengths that its garment has at that moment to `used_cm`, for good. An alteration takes no fabric.
- Correcting a piece that was recorded by mistake doesn't give its fabric back, since one that was never sewn can't be told from one that was spoiled. Fabric that's still on the shelf is entered as an order, like any from the house's own store.
- `to_order_cm` is `length_cm` plus `used_cm` less `ordered_cm`, and never below 0. A fabric is listed if any of those is above 0. The house's own store of fabric counts only once it's entered as an order.
- Role names are unique within a production. Names have up to 200 characters.
- A production has up to 500 roles, 2,000 outfits, 2,000 garments and 10,000 pieces. A garment has up to 100 pieces, 50 singers and 50 fabrics, of up to 1 km each. An outfit has up to 50 garments, and a role up to 10 singers.
