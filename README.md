# Recasting an opera wardrobe

An HTTP service on Postgres that copies a production for a new cast. It decides which garments are kept, altered or remade, and tells the buyer what fabric that takes, without showing anyone's measurements. SPEC.md is the brief, and NOTES.md has the rules.

A *garment* is a design, such as Tosca's gown. A *piece* is one physical instance of it. Each piece of a cast production is marked `keep`, `alter`, `remake`, or `spare` if nobody wears it. Singers who wear a garment in the same scene, in different roles, are *together*, and never share a piece of it.

A saved plan stays as it is until it's next planned, and **sending the cast again** plans every garment. GET `/p/cast`, and PUT the reply back as it is. Do that:

- When the cast lists singers as `remeasured`, which the buyer sees as `is_out_of_date`.
- Once for each production that was planned by a version that didn't look at scenes. Its plan may still give one piece to singers who are together, and nothing warns of that.

Where singers are together, a tangled plan may not use the fewest pieces possible. The stock is given out by who fits and then by id, and not by what saves the most, and the search for room in it can give up. So reviving a large chorus with two singers in each role can sew a piece even if the cast is the same.

## Running it

`stet build` writes the server to tmp/main. It creates its tables when it starts, and listens on 127.0.0.1:8080 unless HOST or PORT say otherwise.

    export ADMIN_TOKEN=$(openssl rand -hex 16)
    export DATABASE_URL=postgres://user:password@localhost/wardrobe   # Postgres 14 or later
    tmp/main &

On an empty database, this stages a production, revives it with two Toscas, and asks what to buy:

    api() { curl -s "127.0.0.1:8080$1" -H "Authorization: Bearer $ADMIN_TOKEN" ${2:+--json "$2"}; echo; }
    api /suppliers '{"name": "Lyon Silks", "contact": "orders@example.com"}'
    api /fabrics '{"name": "red silk", "supplier_id": 1}'
    api /singers '{"name": "Maria", "measurements": {"waist": 740}}'
    api /singers '{"name": "Renata", "measurements": {"waist": 820}}'
    api /productions '{"name": "Tosca 2019"}'
    api /productions/1/roles '{"name": "Tosca"}'
    api /productions/1/garments '{"name": "gown", "fabrics": [{"fabric_id": 1, "length_cm": 800}],
      "pattern": [{"measure": "waist", "size": 700, "min": 660, "max": 760, "ease": 10}]}'
    api /productions/1/outfits '{"role_id": 1, "scene": "Act 1", "garment_ids": [1]}'
    api /productions/1/outfits '{"role_id": 1, "scene": "Act 2", "garment_ids": [1]}'
    api /productions/1/revival '{"name": "Tosca 2027", "cast": {"Tosca": [1, 2]}}'
    api /productions/2/garments    # The gown is let out for Maria, and remade for Renata.
    api /productions/2/purchases   # 800 cm of red silk, from Lyon Silks

## Routes

Each request needs a bearer token. An account's `job` is `buyer`, `wardrobe` or `admin`, and each may do all that those before it may. `/p` stands for `/productions/:id`.

| Route | Least job | Body, or reply |
|-|-|-|
| GET, POST `/accounts` | admin | `name`, `job` |
| POST, DELETE `/accounts/:id/token` | admin | Replies with a new `token`, or revokes it. Account 1 gets 409, since its token is ADMIN_TOKEN |
| GET, POST `/suppliers`; PUT `/suppliers/:id` | buyer | `name`, `contact` |
| GET, POST `/fabrics`; PUT `/fabrics/:id` | buyer | `name`, `supplier_id` |
| GET `/productions` | buyer | Lists `name`, and a revival's `source_id` |
| GET `/p/purchases` | buyer | Replies with `to_sew`, `fabrics`, a count of `uncast_roles`, and `is_out_of_date` |
| GET, POST `/singers`; GET, PUT, DELETE `/singers/:id` | wardrobe | `name`, `measurements` |
| POST `/productions`; PUT, DELETE `/p` | wardrobe | `name` |
| GET, POST `/p/roles`; PUT, DELETE `/p/roles/:id` | wardrobe | `name` |
| GET, POST `/p/garments`; GET, PUT, DELETE `/p/garments/:id` | wardrobe | `name`, `pattern`, `fabrics`, `stock`. A reply has its `pieces` too |
| GET, POST `/p/outfits`; PUT, DELETE `/p/outfits/:id` | wardrobe | `role_id`, `scene`, `garment_ids` |
| GET, PUT `/p/cast` | wardrobe | `cast`, from each role's name to its singers' ids. A reply has the ids of those who are `remeasured` too, which a PUT ignores |
| POST `/p/revival` | wardrobe | `name`, `cast` |

- Measurements and sizes are whole millimetres, from 1 to 5000. The measures are `height`, `head`, `neck`, `shoulders`, `chest`, `underbust`, `waist`, `hips`, `nape_to_waist`, `sleeve`, `upper_arm`, `wrist`, `hand`, `waist_to_floor`, `inseam`, `outseam`, `thigh`, `calf`, `ankle` and `foot`.
- A `pattern` lists the measures that matter for a garment. It's sewn for a body of `size`, can be altered for any from `min` to `max`, and needs no work within `ease` of its size.
- `stock` lists the pieces that the house has, each written like the pattern. A POST that leaves it out gets one piece, cut to the pattern. A PUT has to give it.
- A list has `items`, and a `next` to send as `?after=`. A POST replies with the new `id`, and is safe to repeat with an `Idempotency-Key` header.
- A malformed body gets 400, as does a list of singers, garments or fabrics that's too long, or a role with an empty one. An unknown id in a body, a role that a cast leaves out or a missing measurement gets 422. A change to a production that's been revived, or one over a quota, gets 409.

## What's proved, and what's tested

A proof sees which statements are sent and with what, but not what Postgres does with them. So each of these stops at the SQL, and trusts that a statement reads or writes the rows that it asks for.

### Proved

**The pieces that are saved for a garment** (src/fits.stet, plans.stet, piece_rows.stet and wearers.stet), for any stock, and for singers as they were measured when the cast was sent:

- A piece is reused for a singer only if every measurement lies within its limits. An alteration never moves those limits.
- Singers who share a piece need every measure of it at the same size. One who's within the ease needs no change.
- Each singer who wears the garment gets one piece, however many scenes they wear it in, and it fits them once it's sewn. Nobody else gets one.
- Two singers who are together never get the same piece, from stock or new. Singers count as together just when they're cast in different roles whose outfits list the garment in scenes of exactly the same name.
- Each piece in stock is carried over once. It's `spare`, and left as it is, if nobody wears it. It's `keep` if its singers fit it as it is, and otherwise `alter`. Every other piece is `remake`, and has a singer.
- A replacement has the pattern's measures, ease and allowances, around one of its singers. So it's never reused for someone further from that singer than the pattern allows.
- Nothing is made for a singer who could have had a piece that's left spare, or who needs one that's listed before theirs sewn just as it will be, unless someone they're together with wears that one. Whether moving other singers would save a piece is only tested.
- Planning fails only if a singer lacks one of the pattern's measurements. The quotas can refuse it too.

**The routes that change a production** (the claims in src/main.stet and src/pieces.stet, and on each handler):

- One that changes the cast, an outfit or a garment, deletes a role or makes a revival then plans again each garment that it changed, or found in that outfit or role. A new cast or a revival plans all of them.
- Each of those garments ends with pieces that follow the rules above, for the stock, outfits and cast that were just read. Pieces are written nowhere else, except as stock that's then planned.
- src/access.stet gives no other code a way to write the tables that a plan depends on, apart from adding or renaming a role, and deleting a garment or a production.

**A revival** (src/revivals.stet) sends one copy of each garment that it finds in its source, and never a second. Each outfit that it copies is given the copies of its own garments. It asks for its source's lock before it reads what's in it.

**The buyer's list** (src/purchases.stet) has each fabric that a new piece takes, once, and no other. Its length is the sum of what those pieces take. That starts from each garment's count of new pieces, which SQL works out.

**A buyer's request never gets a table that has measurements or sizes** (src/main.stet and src/access.stet), so it can't send one, or refuse because of one. The exceptions are three queries, which count each garment's new pieces and the uncast roles, and ask whether anyone is remeasured. The proof trusts sign-in to give the right job.

### Checked by the database on every write

Unique keys refuse a second revival of a production, and a second copy of a garment, role or outfit. Constraints refuse a piece whose label disagrees with its stock, sizes or singers.

### Only tested

- **The SQL, and turning its rows into replies.** Drawn stories of three revivals, with edits between them, are compared with a plain model after every step (src/stories.tests). Those and a search over generated requests also check rules about the stored rows at each commit (src/row_rules.tests). The real database doesn't have those rules, which are too slow for a large revival.
- That a revival's stock is its source's pieces as they were sewn, that it has all of its source's roles and outfits, and that the source is unchanged. Scenes also try crashes.
- That two changes to a production at once end as if they'd taken turns, and that work on one production never makes work on another start over.
- That `remeasured` and `is_out_of_date` are right, since SQL works them out. The stories check both after every step.
- That the buyer's two counts and `is_out_of_date` give away no more, and that no size is copied to where a buyer can read it. Three tests compare all of a buyer's replies in houses that differ in their sizes, and the model gives the exact text of the list. The buyer does learn how many pieces of each garment are remade, and whether anyone in the cast is remeasured.
- That a piece that fits is kept in preference to an alteration, so reviving with the same singers sews nothing, short of the limit above on tangled plans.
- That the stock is shared out well, after keeping the pieces that fit. Small plans are compared with exhaustive searches. If nobody is together and there's no ease, as few pieces are remade as can be. With ease, no new piece could be saved by moving its singers and others about the stock, though that search can give up on a garment with five or more pieces in stock. Where singers are together, one goes without a piece from stock only for one who fits it as it is, or has a lower id. That search can give up too, but not for a chorus whose singers are all together.

The scripts in test/ and slow/ run the built server on productions at their quotas, where a revival takes up to about 15 s.
