# Recasting an opera wardrobe

When an opera house revives a production with new singers, some costumes still fit, some can be altered and the rest have to be made again. This program works out which are which. It tells the workroom what to sew, and tells the buyer what fabric to order without showing anyone's measurements. It's an HTTP service that keeps its data in Postgres.

SPEC.md is the brief, and NOTES.md has the rules that must always hold and the finer points.

## Running it

You need Stet, Postgres 14 or later, and curl 7.82 or later for the example. This starts the server on 127.0.0.1:8080, with a database of its own, and waits until it answers:

    export ADMIN_TOKEN=$(openssl rand -hex 16)
    stet run &
    until curl -s 127.0.0.1:8080/healthz; do sleep 1; done

The main job is to revive a production. Starting from an empty database, these commands enter a Tosca who wears one gown in two acts. They then revive it with two singers who share the role, and ask what has to be sewn and bought.

    api() { curl -s "127.0.0.1:8080$1" -H "Authorization: Bearer $ADMIN_TOKEN" ${2:+--json "$2"}; echo; }
    api /suppliers '{"name": "Lyon Silks", "contact": "orders@example.com"}'
    api /fabrics '{"name": "red silk", "supplier_id": 1}'
    api /singers '{"name": "Maria", "measurements": {"waist": 740}}'
    api /singers '{"name": "Renata", "measurements": {"waist": 820}}'
    api /productions '{"name": "Tosca 2019"}'
    api /productions/1/roles '{"name": "Tosca"}'
    api /productions/1/garments '{"name": "gown", "fabrics": [{"fabric_id": 1, "length_cm": 800}],
      "pattern": [{"measure": "waist", "size": 700, "min": 660, "max": 760, "ease": 10}]}'
    api /productions/1/outfits '{"role_id": 1, "scene": "Act 1", "garment_ids": [1]}'
    api /productions/1/outfits '{"role_id": 1, "scene": "Act 2", "garment_ids": [1]}'
    api /productions/1/revival '{"name": "Tosca 2027", "cast": {"Tosca": [1, 2]}}'
    api /productions/2/garments    # The gown is let out for Maria, and remade for Renata.
    api /productions/2/purchases   # 800 cm of red silk, from Lyon Silks

The gown was cut for a waist of 700 mm, and can be let out as far as 760. So it's altered for Maria, whose waist is 740, and a new one is made for Renata, whose waist is 820. The buyer then records the order, and the workroom records Renata's gown once it's sewn:

    api /productions/2/orders '{"fabric_id": 1, "length_cm": 800}'
    api /productions/2/garments/2/sewn '{"singer_id": 2,
      "fit": [{"measure": "waist", "size": 820, "min": 780, "max": 880, "ease": 10}]}'
    api /productions/2/work        # Only Maria's alteration is left.

To run it for real, use `stet build`, which writes the server to tmp/main. Start that with ADMIN_TOKEN set, and with DATABASE_URL set to your database, as in `postgres://user:password@localhost/wardrobe`. It creates its tables when it starts. HOST and PORT change where it listens.

## Using it

`/p` stands for `/productions/:id`, here and below.

### Garments and pieces

A *garment* is a design, such as Tosca's gown, and a *piece* is one physical instance of it. The pieces that the house has are the garment's *stock*. An *outfit* lists the garments that a role wears in one scene.

A garment's *plan* gives each of its singers one piece, for all of their scenes and roles. It marks each piece `keep`, `alter`, `remake`, or `spare` if nobody wears it. A remake can be taken in and let out as much as its pattern can. Where singers compete for a piece, one who fits it as it is comes first, and then the one with the lower id.

Singers who wear a garment in the same scene, in different roles, are *together*, and never share a piece of it. So each member of a chorus needs a role, though they can all list one garment. Scenes are the same only if their names are exactly equal. If a cloak is handed over within a scene, give the scene's halves different names.

### Casting and reviving

A cast has to fill every role. Changing a production's cast, outfits, roles or garments plans the garments that it affects again, from their stock.

A revival is a copy of a production, with a new cast. Its stock is all of its source's pieces, at the sizes that they have once the source's sewing is done. It starts with no sewing or orders recorded. A production can only be revived once, and is then fixed, apart from its sewing and orders. To recast it again, revive the latest revival, or delete that and start again.

If a singer's measurements are corrected after casting, the cast lists them as `remeasured`, and the buyer sees only that the list `is_out_of_date`. To use the new measurements, **send the cast again**: GET `/p/cast`, and PUT the reply back as it is. That plans every garment.

A garment is *unchanged* if its pattern, stock, singers, their measurements and who's together are as when it was last planned, apart from recorded sewing. Planning it again may save work, but never adds a remake, and gives it no work if it had none. With no sewing in between, it changes nothing, so a cast is safe to send twice. In a revival, such a garment has no work at all.

### Recording the sewing

The workroom finds its work at GET `/p/work`. To record a piece as sewn, it sends back one of the piece's singers and its `fit`. For an alteration, it sends the piece's `number` too, as `altered_number`.

The piece then becomes `keep` for all of its singers, and joins the stock that later plans start from. It's marked `was_sewn`, whatever work it's later given in that production. No other piece changes until the garment is next planned.

A singer who's keeping a sewn piece *holds* it. They go on keeping it, ahead of anyone else, for as long as they wear the garment and fit it as it is. If two holders come to be together, the one with the lower id keeps it.

To correct a mistaken recording, PUT the garment with the right `stock`. A piece stays sewn, and held, just when its place in the stock and its fit are the same.

### Buying fabric

GET `/p/purchases` lists each fabric that's needed, used or ordered, with its supplier. `length_cm` is for the pieces still to be made, and `used_cm` for those recorded as sewn. `to_order_cm` is their sum less `ordered_cm`, and never below 0. Fabric from the house's own store counts only once it's entered as an order.

### Renaming a scene

Renaming a scene leaves the pieces, their work, the buyer's list and who's `remeasured` as they were, with one exception. If the new name is in use, the two scenes become one, and singers who share a piece may come to be together. Just those garments are planned again, so look at `/p/work` afterwards. If that would go over a quota, nothing is renamed.

## Routes

Each request needs a bearer token. An account's `job` is `buyer`, `wardrobe` or `admin`, and each may do all that those before it may.

| Route | Least job | Body, or reply |
|-|-|-|
| GET, POST `/accounts` | admin | `name`, `job` |
| POST, DELETE `/accounts/:id/token` | admin | Replies with a new `token`, or revokes it. Account 1 gets 409, since its token is ADMIN_TOKEN |
| GET, POST `/suppliers`; PUT `/suppliers/:id` | buyer | `name`, `contact` |
| GET, POST `/fabrics`; PUT `/fabrics/:id` | buyer | `name`, `supplier_id` |
| GET `/productions` | buyer | Lists `name`, and a revival's `source_id` |
| GET `/p/purchases` | buyer | Replies with `to_sew`, `fabrics`, a count of `uncast_roles`, and `is_out_of_date` |
| GET, POST `/p/orders`; DELETE `/p/orders/:id` | buyer | `fabric_id`, `length_cm` from 1 to 1,000,000,000 |
| GET, POST `/singers`; GET, PUT, DELETE `/singers/:id` | wardrobe | `name`, `measurements` |
| POST `/productions`; PUT, DELETE `/p` | wardrobe | `name` |
| GET, POST `/p/roles`; PUT, DELETE `/p/roles/:id` | wardrobe | `name` |
| GET, POST `/p/garments`; GET, PUT, DELETE `/p/garments/:id` | wardrobe | `name`, `pattern`, `fabrics`, `stock`. A reply has its `pieces` too, each with `was_sewn` |
| GET `/p/work` | wardrobe | Lists each garment that has pieces to alter or remake, with `name` and just those `pieces` |
| POST `/p/garments/:id/sewn` | wardrobe | `singer_id`, `fit`, and for an alteration `altered_number`, from 1. Replies 204, or 409 with `plan_changed` if they have no piece with that fit, or a number is given and it isn't that piece in stock. It's safe to repeat until the garment is planned again |
| GET, POST `/p/outfits`; PUT, DELETE `/p/outfits/:id` | wardrobe | `role_id`, `scene`, `garment_ids` |
| POST `/p/scenes/rename` | wardrobe | `from`, `to`. Renames the scene in every outfit that has exactly that name. Replies 204, or 422 with `unknown_scene` if none has |
| GET, PUT `/p/cast` | wardrobe | `cast`, from each role's name to its singers' ids. A reply has the ids of those who are `remeasured` too, which a PUT ignores |
| POST `/p/revival` | wardrobe | `name`, `cast` |

- Measurements and sizes are whole millimetres, from 1 to 5000. The measures are `height`, `head`, `neck`, `shoulders`, `chest`, `underbust`, `waist`, `hips`, `nape_to_waist`, `sleeve`, `upper_arm`, `wrist`, `hand`, `waist_to_floor`, `inseam`, `outseam`, `thigh`, `calf`, `ankle` and `foot`.
- A `pattern` lists the measures that matter for a garment. It's sewn for a body of `size`, can be altered for any from `min` to `max`, and needs no work within `ease` of its size. The ease is 0 if it's left out.
- `stock` lists the pieces that the house has, each written like the pattern. A POST that leaves it out gets one piece, cut to the pattern. A PUT that leaves it out keeps the stock as it is, and gets 400 if it changes the pattern, unless nothing is in stock.
- A list has `items`, and a `next` to send as `?after=`. A POST that adds something replies with the new `id`, and is safe to repeat with an `Idempotency-Key` header.
- A malformed body gets 400, as does a list of singers, garments or fabrics that's too long, or a role with an empty one. An unknown id in a body, a role that a cast leaves out or a missing measurement gets 422. A change over a quota gets 409, as does one to a production that's been revived, unless it's sewing or an order. So does deleting a production that has a sewn piece (`has_sewing`) or an order (`has_orders`).

## Limits

**Plans**

- A new plan may not use the fewest pieces possible. The stock is given out by who fits and then by id, and not by what saves the most, and the search for room in it can give up on a tangled cast. So even a small change to a chorus with two singers in each role can cost a piece that isn't needed.
- Even where nobody is together, a piece in stock can cost more fabric than having none. Singers of 760, 770 and 750 could share one remake, but if a piece can be altered for the first, the others get a remake each. The piece that's altered needn't be the closest in size, either.
- A plan isn't worked out again when sewing is recorded, so it may have a remake that a new plan would save. Send the cast again to find out.
- A production that was planned by a version that didn't look at scenes may still give one piece to singers who are together, and nothing warns of that. Send its cast again, once.
- A revival counts on its source's pieces even if they were never sewn.

**Sewing and fabric**

- `/p/work` doesn't say when it's out of date, and any edit that plans a garment again can change it without notice.
- Sewing that the plan has overtaken can't be recorded.
- Once a garment has been planned again, an alteration that's recorded without its number can mark the wrong piece, and so can a late repeat without an `Idempotency-Key`.
- A mistaken recording can't be corrected while the production has a revival.
- Correcting one doesn't give its fabric back, since the program can't tell a piece that was never sewn from one that was spoiled. If the fabric is still on the shelf, enter it as an order.
- A remake of a garment with no fabrics gives the buyer nothing to order.

**Working at the same time**

- A PUT replaces what's there, without asking whether it has changed since you read it. One with an old `stock` forgets sewing that was recorded since, and one with an old cast undoes a colleague's recasting.
- Many writes that wait for one long revival can hold up other productions.

**Size**

- A production has up to 500 roles, 2,000 outfits, 2,000 garments and 10,000 pieces. A garment has up to 100 pieces, 50 singers and 50 fabrics, of up to 1 km each. An outfit has up to 50 garments, and a role up to 10 singers. Names have up to 200 characters.
- At those quotas, a revival takes up to about 15 s, and a rename that has to plan every garment about 10 s.

## What's proved, and what's tested

A proof sees which statements are sent and with what, but not what Postgres does with them. So each of these stops at the SQL, and trusts that a statement reads or writes the rows that it asks for. The proofs also start from the stock, outfits, cast and totals as they were loaded. That those are saved as they were sent, and loaded as they were saved, is only tested.

### Proved

**The pieces that are saved when a garment is planned** (src/plan_rules.stet, and the claims in fits.stet, holds.stet, plans.stet, new_plans.stet, stored_plans.stet, replans.stet and wearers.stet), for any stock and any singers:

- A piece is reused for a singer only if every measurement lies within that piece's own limits, which may differ from the pattern's. An alteration never moves them. That a piece in stock has limits for all of the pattern's measures is only tested.
- Singers who share a piece need every measure of it at the same size. One who's within the ease needs no change.
- Each singer who wears the garment gets one piece, however many scenes they wear it in, and it fits them once it's sewn. Nobody else gets one.
- Two singers who are together never get the same piece, from stock or new. Singers count as together just when they're cast in different roles whose outfits list the garment in scenes of exactly the same name.
- Each piece in stock is carried over once. It's `spare`, and left as it is, if nobody wears it. It's `keep` if its singers fit it as it is, and otherwise `alter`. Every other piece is `remake`, and has a singer.
- A piece that was sewn is still marked as sewn, and no other is. A singer who was keeping it still keeps it, if they wear the garment and fit it as it is. They lose it only to someone who was keeping it too, has a lower id and is together with them.
- A replacement has the pattern's measures, ease and allowances, around one of its singers. So it's never reused for someone further from that singer than the pattern allows.
- Nothing is made for a singer who could have had a spare piece. Nor is it if they could share a piece that's listed before theirs, just as that's planned, with singers they're never together with, unless the garment is unchanged and keeps its plan. It isn't proved that as few pieces are made as could be, or that a singer stays in a piece that they fit but don't hold.
- An unchanged garment gets no more remakes than it had, and no work if it had none. Planning one twice in a row leaves just the rows that planning it once does, and recording a piece doesn't stop it from being unchanged. Here that means that its rows still follow the rules above, which is checked on every call, and that none has the fingerprint of another pattern or other singers. What the fingerprint covers is only tested, and so is that a PUT with the same stock keeps the rows' plan.
- A plan is refused only if a singer lacks one of the pattern's measurements, or it's over a quota. That planning finishes, without a crash, is only tested.

**The routes that change a production** (the claims in src/main.stet and src/pieces.stet, and on each handler):

- One that changes the cast, an outfit or a garment, deletes a role or makes a revival then plans again each garment that it changed, or found in that outfit or role. A new cast or a revival plans all of them. Renaming a scene has its own rule, below.
- Each of those garments ends with pieces that follow the rules above, for the stock, outfits and cast that were just read. Pieces are written nowhere else, except just before they're planned, or to record sewing.
- A PUT of a garment that leaves out `stock` keeps it, with what's sewn and held, and only succeeds if the pattern is the same or nothing is in stock. One that gives it keeps those just where a piece's place and fit are the same.
- No other route writes what a plan depends on, apart from adding or renaming a role, and deleting a garment or a production. This trusts that the other ways to those tables in src/access.stet are read-only.

**Recording a piece** (src/sewing.stet) marks the singer's piece with that fit as kept, sewn and in stock, and moves it ahead of any remakes. Given an `altered_number`, it only succeeds if that piece has that number and isn't a remake, and it uses no fabric. The other pieces keep their singers, fit, work and order. It succeeds without saving only if that piece is `keep` already. Recording a remake adds the garment's lengths to the used fabric once, and nothing else adds to that. Updating the rows that differ is only tested.

**Renaming a scene** (src/outfits.stet and pieces.stet) to another name checks each garment that it found in both scenes, once the outfits have changed. It plans one again just when singers who share a piece of it are then together, and writes no other's pieces. Finding the garments that are in both scenes is only tested.

**A revival** (src/revivals.stet) sends one copy of each garment that it finds in its source, and never a second. Each outfit that it copies is given a copy for each of its garments. That each copy is matched to the right garment or role is only tested, and so is locking the source while it's copied.

**The buyer's list** (src/purchases.stet) has each fabric that a new piece takes or that's been used or ordered, once, and no other. Its length is the sum of what those pieces take. Its `to_order_cm` is just what the orders lack to cover that and what's been used. Finding the garments that have new pieces, counting those pieces, and adding up what's been used and ordered are only tested.

**A buyer's request never gets a table that has measurements or sizes** (src/main.stet and src/access.stet), so it can't send one, or refuse because of one. The exceptions are three queries, which count each garment's new pieces and the uncast roles, and ask whether anyone is remeasured. The proof trusts sign-in to give the right job.

### Checked by the database on every write

Unique keys refuse a second revival of a production, and a second copy of a garment, role or outfit. Constraints refuse a piece whose label disagrees with its stock, sizes or singers, and a sewn piece that isn't in stock.

### Only tested

- **The SQL, and turning its rows into replies.** Drawn stories of three revivals, with edits, sewing and orders between them, are compared with a plain model after every step (src/stories.tests). Those and a search over generated requests also check rules about the stored rows at each commit (src/row_rules.tests). The real database doesn't have those rules, which are too slow for a large revival.
- That a revival's stock is its source's pieces as they were sewn, that it has all of its source's roles and outfits, and that the source is left as it was. Scenes also try crashes.
- That recording leaves `to_order_cm` as it was, since SQL does the adding, and that it's refused only when the singer has no such piece, or it has another number. Scenes also try it with crashes, and twice at once.
- That `/p/work` has just the unfinished pieces, that a revival starts with no sewing or orders, and that a production that has either can't be deleted.
- That a rename changes just the outfits of that scene, in that production, and all of them or none. Scenes also try it with crashes, and while the cast is being sent.
- That two changes to a production at once end as if they'd taken turns, and that work on one production never makes work on another start over.
- That `remeasured` and `is_out_of_date` are right, since SQL works them out. The stories check both after every step.
- That the buyer's two counts, `used_cm` and `is_out_of_date` give away no more, and that no size is copied to where a buyer can read it. Four tests compare all of a buyer's replies in houses that differ in their sizes, and the model gives the exact text of the list. The buyer does learn how many pieces of each garment are remade, when they're sewn, and whether anyone in the cast is remeasured.
- That reviving with the same singers sews nothing, and that an unchanged garment takes a new plan that saves work. Drawn choruses are planned again by a cast, a garment and an outfit, between recordings, and then revived.
- That the stock is shared out well, after honouring holds and keeping the pieces that fit. Small plans are compared with exhaustive searches. If nobody is together or holds a piece, and there's no ease, as few pieces are remade as can be. With ease or holds, no new piece could be saved by moving its singers and others who hold nothing about the stock. Together or not, a singer goes without a piece from stock only for one who holds it, fits it as it is, or has a lower id, and one who fits a piece keeps it in preference to an alteration, if it can be had. That search can give up, but not for a chorus whose singers are all together.

The scripts in test/ and slow/ run the built server on productions at their quotas.
