# Recasting an opera wardrobe

An HTTP service on Postgres that copies a production for a new cast. It decides which garments are kept, altered or remade, and tells the buyer what fabric that takes, without showing anyone's measurements. SPEC.md is the brief, and NOTES.md has the rules and open questions.

A *garment* is a design, such as Tosca's gown. A *piece* is one physical instance of it. Each piece of a cast production is marked `keep`, `alter`, `remake`, or `spare` if nobody wears it.

## Running it

`stet build` writes the server to tmp/main. It creates its tables when it starts, and listens on 127.0.0.1:8080 unless HOST or PORT say otherwise.

    export ADMIN_TOKEN=$(openssl rand -hex 16)
    export DATABASE_URL=postgres://user:password@localhost/wardrobe   # Postgres 14 or later
    tmp/main &

On an empty database, this stages a production, revives it with two Toscas, and asks what to buy:

    api() { curl -s "127.0.0.1:8080$1" -H "Authorization: Bearer $ADMIN_TOKEN" ${2:+--json "$2"}; echo; }
    api /suppliers '{"name": "Lyon Silks", "contact": "orders@example.com"}'
    api /fabrics '{"name": "red silk", "supplier_id": 1}'
    api /singers '{"name": "Maria", "measurements": {"waist": 740}}'
    api /singers '{"name": "Renata", "measurements": {"waist": 820}}'
    api /productions '{"name": "Tosca 2019"}'
    api /productions/1/roles '{"name": "Tosca"}'
    api /productions/1/garments '{"name": "gown", "fabrics": [{"fabric_id": 1, "length_cm": 800}],
      "pattern": [{"measure": "waist", "size": 700, "min": 660, "max": 760, "ease": 10}]}'
    api /productions/1/outfits '{"role_id": 1, "scene": "Act 1", "garment_ids": [1]}'
    api /productions/1/outfits '{"role_id": 1, "scene": "Act 2", "garment_ids": [1]}'
    api /productions/1/revival '{"name": "Tosca 2027", "cast": {"Tosca": [1, 2]}}'
    api /productions/2/garments    # The gown is let out for Maria, and remade for Renata.
    api /productions/2/purchases   # 800 cm of red silk, from Lyon Silks

## Routes

Each request needs a bearer token. An account's `job` is `buyer`, `wardrobe` or `admin`, and each may do all that those before it may. `/p` stands for `/productions/:id`.

| Route | Least job | Body, or reply |
|-|-|-|
| GET, POST `/accounts` | admin | `name`, `job` |
| POST, DELETE `/accounts/:id/token` | admin | Replies with a new `token`, or revokes it |
| GET, POST `/suppliers`; PUT `/suppliers/:id` | buyer | `name`, `contact` |
| GET, POST `/fabrics`; PUT `/fabrics/:id` | buyer | `name`, `supplier_id` |
| GET `/productions` | buyer | Lists `name`, and a revival's `source_id` |
| GET `/p/purchases` | buyer | Replies with `to_sew`, `fabrics` and a count of `uncast_roles` |
| GET, POST `/singers`; GET, PUT, DELETE `/singers/:id` | wardrobe | `name`, `measurements` |
| POST `/productions`; PUT, DELETE `/p` | wardrobe | `name` |
| GET, POST `/p/roles`; PUT, DELETE `/p/roles/:id` | wardrobe | `name` |
| GET, POST `/p/garments`; GET, PUT, DELETE `/p/garments/:id` | wardrobe | `name`, `pattern`, `fabrics`, `stock`. A reply has its `pieces` too |
| GET, POST `/p/outfits`; PUT, DELETE `/p/outfits/:id` | wardrobe | `role_id`, `scene`, `garment_ids` |
| GET, PUT `/p/cast` | wardrobe | `cast`, from each role's name to its singers' ids |
| POST `/p/revival` | wardrobe | `name`, `cast` |

- Measurements and sizes are whole millimetres, from 1 to 5000. The measures are `height`, `head`, `neck`, `shoulders`, `chest`, `underbust`, `waist`, `hips`, `nape_to_waist`, `sleeve`, `upper_arm`, `wrist`, `hand`, `waist_to_floor`, `inseam`, `outseam`, `thigh`, `calf`, `ankle` and `foot`.
- A `pattern` lists the measures that matter for a garment. It's sewn for a body of `size`, can be altered for any from `min` to `max`, and needs no work within `ease` of its size.
- `stock` lists the pieces that the house has, each written like the pattern. A POST that leaves it out gets one piece, cut to the pattern. A PUT has to give it.
- A list has `items`, and a `next` to send as `?after=`. A POST replies with the new `id`, and is safe to repeat with an `Idempotency-Key` header.
- A malformed body gets 400. An unknown id in a body, an uncast role or a missing measurement gets 422. A change to a production that's been revived, or one over a quota, gets 409.

## What's proved, and what's tested

These are proved of the plan for one garment (src/fits.stet and src/plans.stet), for any stock and singers:

- A piece is reused for a singer only if every measurement lies within its limits. An alteration never moves those limits.
- Singers who share a piece need every measure of it at the same size.
- Each singer gets one piece, which fits them once it's sewn. A new one is cut to all of the pattern's measures.
- Each piece in stock is carried over once, and no piece is altered or made for nobody.
- Nothing is made for a singer who could have had a piece that's left spare.
- Planning is refused only if a singer lacks one of the pattern's measurements.

The rest is only tested:

- Finding each garment's singers and stock, labelling and saving the plan, and adding up the fabric.
- That a piece that fits is kept in preference to an alteration, and that a replacement has the pattern's allowances.
- That as few pieces are remade as can be, after keeping those that fit. This is compared with an exhaustive search, for garments with no ease. With ease, singers are grouped in turn, which can now and then miss a saving.
- That a garment in several scenes is copied once, and that a production has one revival and is unchanged by it, even with races and crashes. On every write, unique keys also refuse a second copy.
- That the buyer sees no measurements. src/access.stet gives a buyer no rows that have any, and a test compares the buyer's replies in two houses whose singers differ only in size. The buyer does learn which garments are remade.

The scripts in test/ and slow/ run the built server on productions at their quotas, where a revival takes up to about 8 s.
