# Reviews

## 2027-01-07, at 729bffc

All of this was tried on the built server, over HTTP, on Postgres.

- 1,800 drawn stories of casting, sewing, renaming, remeasuring, orders and revivals, with each step checked against the rules by a separate script. Thousands of drawn choruses were revived with the same cast, or sent their cast again.
- A stranger and a buyer on the routes, ids from another production, odd names, numbers and paging, and idempotency keys that were repeated, raced and reused.
- Recording 50 pieces twice each, while the cast was sent again and the buyer read the list. Killing the server during a revival, and sending that again.
- Tangled productions of up to 1,000 garments and 50 singers. The slowest call took 9 s.

There was one bug. Nothing got a 500, no measurement reached the buyer, and the buyer's sums were always right for the plan.

### Bug: a small cast that's fully dressed is planned a new piece, though nothing has changed

Each case has one garment, which takes 800 cm. Its pattern has a waist of 700, limits of 660 to 760 and an ease of 20. Seven roles wear it in one scene. The singers are given by their waists, role by role, in the order of their ids.

**By sending the cast again.** The stock is 730, 720, 750, 750, 750, 750 and 720, each with limits of 40 below and 60 above, and an ease of 20. The cast is [730], [730, 720], [740, 710], [740, 710], [730, 720], [700], [750]. Send it, and record both remakes as sewn. All nine pieces are now `keep`, and `to_order_cm` is 1,600. Then GET `/p/cast`, and PUT it back.

- Right: the work list stays empty, and `to_order_cm` stays 1,600.
- Seen: the last singer loses piece 3, which is exactly her size, to a singer of 740 who had piece 7. She gets a tenth piece as a `remake`, and `to_order_cm` is 2,400.

**By a revival.** The stock is the default, one piece. The cast is [750, 700], [720], [720], [720], [710], [730, 720], [750]. Send it, and record all seven remakes as sewn, so that the nine singers keep eight pieces. Then revive it with the same cast.

- Right: all eight pieces are kept, and the buyer's list is empty.
- Seen: the last singer, for whom piece 8 was cut, gets a ninth piece as a `remake`, and the buyer is asked for 800 cm.

**Why it's wrong.** SPEC.md has a revival keep the garments that fit, and here every singer has just been wearing one that does. NOTES.md says that "one who loses a piece has another kept or altered, if there's one that they can have, before anything is remade". README.md does say that the search can give up, and that a same-cast revival can sew, but of "a large chorus with two singers in each role". These have seven roles, and the second has only two that are shared. README.md doesn't say that sending an unchanged cast can add a remake, and it tells staff to send it whenever anyone is remeasured. Neither reply warns of it.

Of 400 drawn choruses of 8 to 25 roles, with two singers in each, 20 had sewing to do in a same-cast revival. Of another 400, of 8 to 20 roles, 4 had a remake after their cast was sent again.

### Gaps for the owner to decide

README.md or NOTES.md allows each of these, but each could hurt. The garment is as above, with an ease of 10.

1. **A PUT with an old `stock` forgets sewing, with a 204.** Someone GETs a garment, the workroom records its remake for a singer of 900, and the first person PUTs back the fields that they read. The piece is a `remake` again, and `to_order_cm` goes from 800 to 1,600. Removing an earlier piece from the stock also clears a later one's `was_sewn`. After either, the production can be deleted, with its record of used fabric.
2. **Correcting a pattern's limits doesn't correct its piece.** Add the garment without `stock`, and then PUT it with a `max` of 720, again without. A singer of 750 still has piece 1 let out to 750, and nothing is bought.
3. **A revival counts on pieces that were never sewn.** If the source has a remake for a singer of 900 that's still on its work list, the revival has that piece as `keep`, and its buyer's list is empty. Only the source's lists show that it has yet to be made.
4. **Sewing that the plan has overtaken can't be recorded.** If its singer has been replaced, recording a remake gets 409, and its fabric is never counted as used. If its singer has since been given a piece from stock with the same fit, it gets 204, and nothing is saved.
5. **Edits change the work list without saying so.** A role has singers of 720 and 725, and the first's alteration is recorded. A PUT that only corrects the garment's name then removes the second's remake, and the buyer's 800 cm. A rename that joins two scenes can add a remake, or give one to another singer at another size, which is NOTES.md's open question.
6. **A plan can sew more than it needs to.** Four singers of 700 wear the garment in scenes A, C, A and B, and B and C, in the order of their ids. With no stock they get three new pieces, where two would do.
7. **Writes that wait for one production can hold up the others.** With 20 orders waiting for a revival that took 9 s, another production's buyer's list took 8 s. All were answered in the end. NOTES.md says that work on other productions carries on.
