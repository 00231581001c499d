# Reviews

## 2027-01-07, at 729bffc

All of this was tried on the built server, over HTTP, on Postgres.

- 1,800 drawn stories of casting, sewing, renaming, remeasuring, orders and revivals, with each step checked against the rules by a separate script. Thousands of drawn choruses were revived with the same cast, or sent their cast again.
- A stranger and a buyer on the routes, ids from another production, odd names, numbers and paging, and idempotency keys that were repeated, raced and reused.
- Recording 50 pieces twice each, while the cast was sent again and the buyer read the list. Killing the server during a revival, and sending that again.
- Tangled productions of up to 1,000 garments and 50 singers. The slowest call took 9 s.

There was one bug. Nothing got a 500, no measurement reached the buyer, and the buyer's sums were always right for the plan.

### Bug: a small cast that's fully dressed is planned a new piece, though nothing has changed

Each case has one garment, which takes 800 cm. Its pattern has a waist of 700, limits of 660 to 760 and an ease of 20. Seven roles wear it in one scene. The singers are given by their waists, role by role, in the order of their ids.

**By sending the cast again.** The stock is 730, 720, 750, 750, 750, 750 and 720, each with limits of 40 below and 60 above, and an ease of 20. The cast is [730], [730, 720], [740, 710], [740, 710], [730, 720], [700], [750]. Send it, and record both remakes as sewn. All nine pieces are now `keep`, and `to_order_cm` is 1,600. Then GET `/p/cast`, and PUT it back.

- Right: the work list stays empty, and `to_order_cm` stays 1,600.
- Seen: the last singer loses piece 3, which is exactly her size, to a singer of 740 who had piece 7. She gets a tenth piece as a `remake`, and `to_order_cm` is 2,400.

**By a revival.** The stock is the default, one piece. The cast is [750, 700], [720], [720], [720], [710], [730, 720], [750]. Send it, and record all seven remakes as sewn, so that the nine singers keep eight pieces. Then revive it with the same cast.

- Right: all eight pieces are kept, and the buyer's list is empty.
- Seen: the last singer, for whom piece 8 was cut, gets a ninth piece as a `remake`, and the buyer is asked for 800 cm.

**Why it's wrong.** SPEC.md has a revival keep the garments that fit, and here every singer has just been wearing one that does. NOTES.md says that "one who loses a piece has another kept or altered, if there's one that they can have, before anything is remade". README.md does say that the search can give up, and that a same-cast revival can sew, but of "a large chorus with two singers in each role". These have seven roles, and the second has only two that are shared. README.md doesn't say that sending an unchanged cast can add a remake, and it tells staff to send it whenever anyone is remeasured. Neither reply warns of it.

Of 400 drawn choruses of 8 to 25 roles, with two singers in each, 20 had sewing to do in a same-cast revival. Of another 400, of 8 to 20 roles, 4 had a remake after their cast was sent again.

### Gaps for the owner to decide

README.md or NOTES.md allows each of these, but each could hurt. The garment is as above, with an ease of 10.

1. **A PUT with an old `stock` forgets sewing, with a 204.** Someone GETs a garment, the workroom records its remake for a singer of 900, and the first person PUTs back the fields that they read. The piece is a `remake` again, and `to_order_cm` goes from 800 to 1,600. Removing an earlier piece from the stock also clears a later one's `was_sewn`. After either, the production can be deleted, with its record of used fabric.
2. **Correcting a pattern's limits doesn't correct its piece.** Add the garment without `stock`, and then PUT it with a `max` of 720, again without. A singer of 750 still has piece 1 let out to 750, and nothing is bought.
3. **A revival counts on pieces that were never sewn.** If the source has a remake for a singer of 900 that's still on its work list, the revival has that piece as `keep`, and its buyer's list is empty. Only the source's lists show that it has yet to be made.
4. **Sewing that the plan has overtaken can't be recorded.** If its singer has been replaced, recording a remake gets 409, and its fabric is never counted as used. If its singer has since been given a piece from stock with the same fit, it gets 204, and nothing is saved.
5. **Edits change the work list without saying so.** A role has singers of 720 and 725, and the first's alteration is recorded. A PUT that only corrects the garment's name then removes the second's remake, and the buyer's 800 cm. A rename that joins two scenes can add a remake, or give one to another singer at another size, which is NOTES.md's open question.
6. **A plan can sew more than it needs to.** Four singers of 700 wear the garment in scenes A, C, A and B, and B and C, in the order of their ids. With no stock they get three new pieces, where two would do.
7. **Writes that wait for one production can hold up the others.** With 20 orders waiting for a revival that took 9 s, another production's buyer's list took 8 s. All were answered in the end. NOTES.md says that work on other productions carries on.

## 2027-01-07, at 35136af

This looked where the review above didn't, again on the built server, over HTTP, on Postgres. The code hasn't changed, so that review's bug and gaps still stand.

- 108,000 drawn plans of a garment, with one or two measures, over three casts in turn. Each cast was sent twice, and then again once some of its sewing was recorded.
- 24 callers on two servers that shared a database, editing, recording, reviving and deleting the same productions. That came to 390,000 requests, and for nearly half of them the database's connections kept being cut. Then each production's pieces were checked against its cast, its outfits and the buyer's list.
- A database that was written by 13a7108, before scenes, sewing and orders, and then opened by this version.
- Productions near their quotas, in a database that Postgres had statistics on, from when it was small or large, and five of them revived at once. The slowest call took about 5 s.
- Recording sewing from a work list that had since changed, and oversized or badly encoded bodies.

There were two bugs, both in how the stock is shared out. Nothing got a 500, and the races and the upgrade left nothing broken.

The *gown* below takes 800 cm. Its pattern has a waist of 700 and a chest of 900, each with limits of 40 below and 60 above, and an ease of 10. Its singers are given as waist/chest, in the order of their ids.

### Bug: sending the same cast twice gives two different plans

It happens once a garment has a sewn piece that's passed to another singer.

**The buyer is asked for more.** One role wears the gown, with the default stock. Cast a singer of 770/950, and record her remake. Then PUT a cast of four new singers: 750/950, 720/900, 750/945 and 770/950. PUT exactly that again.

- Right: the second PUT changes nothing.
- Seen: after the first, piece 1 is altered for the second singer, the first and third share one remake, and `to_order_cm` is 1,600. After the second, piece 1 is altered for the first singer, the second and third have a remake each, and `to_order_cm` is 2,400.

**The workroom's alterations change.** Three roles wear a tunic in one scene. Its stock has waists of 680, 700 and 740, all with limits of 660 to 760 and an ease of 10. Cast singers of 760, 700 and 740, and record the alteration of piece 1. Then PUT a cast of three new singers, of 720, 760 and 760, twice.

- Right: the second PUT changes nothing.
- Seen: the first work list has piece 2 from 700 to 720, and piece 3 from 740 to 760. The second has piece 2 from 700 to 760, and piece 3 from 740 to 720.
- Say that the workroom has let out piece 2 from the first list, and now records it. That gets 204, and marks piece 3 as sewn (gap 1 below). The stock is then saved as 760, 700 and 720, though the house has 760, 720 and 740.

**Why it's wrong.** Nobody changed anything between the two requests, and a client that has lost a reply will repeat a PUT. README.md warns that a new plan may differ after sewing is recorded, but none was recorded in between. Nor is it the earlier review's bug, or README.md's limit on tangled plans. Nobody is together in the first case, and the second has three singers and no remake.

Of the 72,000 drawn plans that came after some sewing in their production, about 700 had other work after the second PUT. Nine of those had more remakes, and two had fewer.

### Bug: a piece goes to the higher id, and the house sews one more for it

One role wears the gown. Its stock is the pattern, and a piece of 770/950 with the same allowances and ease. Nothing has been sewn. Cast singers of 750/940, 720/900, 725/900, 750/960 and 770/950, or revive it with them.

- Right: the last singer keeps piece 2. The other four could each have piece 1 altered, and none fits it as it is, so it goes to the first. The second and third share a remake, the fourth has another, and the buyer is asked for 1,600 cm.
- Seen: piece 1 is altered for the second singer. The first, third and fourth have a remake each, and the buyer is asked for 2,400 cm.

**Why it's wrong.** NOTES.md says that where singers compete for a piece, one who fits it as it is comes first, and "other ties go to the singer with the lower id". Without the fourth singer, the first does get piece 1, and the buyer is asked for 800 cm. So adding one singer costs two gowns.

### Gaps for the owner to decide

README.md or NOTES.md allows each of these, but each could hurt. The garment has only a waist, of 700, with limits of 660 to 760 and an ease of 10, and takes 800 cm.

1. **Sewing can be recorded against the wrong piece, with a 204.** The stock is 700 and 750, both with limits of 660 to 760. The workroom lets out piece 1 for a singer of 720. Before that's recorded, a singer of 700 joins her role, so the plan keeps piece 1 for him and takes in piece 2 for her. Recording her fit then marks piece 2, and the work list is empty. He has nothing that fits, since the house really has 720 and 750.
2. **A late repeat can record a piece that was never made.** With no stock, two singers of 700 in different scenes share a remake, which is recorded by the second's id. A rename joins the scenes, and gives her a remake of her own. The same recording, sent again with no `Idempotency-Key`, gets 204 and takes that off the work list. README.md says that it's safe to repeat.
3. **A mistake that's recorded in a revived production can't be corrected.** Recording gets 204 there, but the PUT that README.md gives as the cure gets 409, for as long as the revival exists.
4. **The workroom's list doesn't say that it's out of date.** A singer is cast at 900, and corrected to 700. `/p/work` still asks for a remake at 900, with no warning, and recording it gets 204. Only `/p/cast` and the buyer's list tell.
5. **Sending the cast again can undo a colleague's recasting.** One person GETs the cast, another replaces its singer of 700 with one of 900, and the first PUTs their copy back, as README.md tells them to. That gets 204, the old singer is back, and the buyer's 800 cm is gone.
6. **A piece in stock can cost more fabric than having none.** One role has singers of 760, 770 and 750. With no stock they share one remake, of 800 cm. With the default stock, piece 1 is let out for the first, and the others take 1,600 cm. README.md only warns of extra pieces where singers are together.
