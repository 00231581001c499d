# Notes

## Open questions about the spec
None.

## Rules that must always hold
1. A garment is reused only if every measurement lies within its alteration limits.
2. Two singers never share a garment that they need altered differently.
3. A garment worn in several scenes is copied or replaced exactly once.
4. Every singer has each garment of their outfits, and it fits them once the sewing is done.
5. Nothing is remade for a singer while a garment that they could use lies spare.
6. The buyer never sees anyone's measurements, or a garment's sizes.
7. Recasting leaves the earlier production as it was, and no garment is promised to two revivals.
8. Two singers who wear a garment in the same scene, in different roles, never get the same piece.
9. A plan that rests on a measurement that has since changed always says so, to the wardrobe and to the buyer.
10. A piece that's recorded as sewn is never forgotten, unless staff change that garment's stock or delete the garment.
11. The buyer is asked for all the fabric that's needed or used and isn't yet ordered, and for no more. Recording sewing never changes that amount.
12. A scene is renamed in all of its production's outfits or in none, and no other production changes.
13. An alteration that's recorded with its number marks that piece, or none.
14. If nothing about a garment or its singers has changed, planning it again never asks for more fabric, and a revival sews none of it. Sending a cast twice is the same as sending it once.

## Other rules
These are the rules that neither SPEC.md nor README.md gives. README.md defines the words.

- **Sharing.** A role's singers sing on different nights, and a garment is handed from one role to another between scenes, so any singers who aren't together may share a piece. Two who are both cast in both of a scene's roles are together.
- **Alterations and new pieces.** An alteration is shared only by singers who need exactly the same one, so a gown of 700 with an ease of 10 is let out for a waist of 720, and remade for one of 725. A new piece is cut for the first singer who needs it, in the order of their ids, and later ones share it if they fit it as it is.
- **Competing for the stock.** Keeping a piece that fits comes before saving a remake. A singer who loses a piece has another kept or altered, if there's one that they can have, before anything is remade.
- **Holds.** A singer holds a sewn piece that they're keeping even if it was sewn for someone else, and even where moving them would save a remake. Others can share it if they fit it as it is. A holder who loses it takes it from nobody else, and a hold that has ended doesn't come back by itself. A sewn piece that nobody holds is ordinary stock.
- **Unchanged garments.** Only the pattern's measures count as a change. Once sewing has been recorded, the stored plan stays if a new one would add work, whatever the rules on competing for the stock say. A plan that an earlier version saved counts as unchanged, with sewing since, if it still suits just the garment's singers. So does a revival's source's, as it is once its sewing is done.
- **The same fit.** Two fits, or two patterns, are the same whatever order they list their measures in.
- **Recording.** An altered piece keeps its place in the stock. A new one joins the end, and the other remakes follow it in their order. Recording a piece that's already `keep` changes nothing, not even `was_sewn`, but a wrong `altered_number` still gets `plan_changed`, as does a singer who doesn't exist. A null number counts as none.
- **Fabric.** A replacement takes the lengths that staff gave for the garment, whatever its singer's size. Recording it adds those that the garment has at that moment to `used_cm`, for good. An alteration takes none.
- **Measurements.** A cast keeps its singers' measurements as they were, and only sending it again takes up new ones. A singer is `remeasured` if any that it kept now has another value, or has been removed, whether or not a garment uses it. One that's been added since doesn't count. A production that's been revived goes on listing them.
- **Roles.** Their names are unique within a production. One that's added after casting has no singers until the cast is sent again, and the buyer's list counts it in `uncast_roles`.
- **Revivals.** A source can be changed, deleted or revived again once its revival is deleted. Sewing and orders in the source don't change the revival.
- **Deleting.** A singer can't be deleted while any production's cast has them. Used fabric alone doesn't stop a production from being deleted.
- **Changes at the same time.** Changes to one production take turns, so one that's sent during its revival waits, and is then refused, unless it's sewing or an order.
