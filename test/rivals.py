#!/usr/bin/env python3
"""Revives 200 garments of 30 pieces, which 50 singers compete for, though they're never together.

Then it revives them again with the same cast, and nothing may be sewn.
"""
from harness import add, call, check_plan, check_sewing, fit, items, run


def rivals(singers, lengths):
    ids = list(singers)[:50]
    cast = {f"role {number}": ids[number::5] for number in range(5)}

    show = f"/productions/{add('/productions', name='rivals')}"
    stock = [fit(301 + number, 200) for number in range(30)]
    garment = {"name": "coat", "pattern": stock[0], "fabrics": lengths[:1], "stock": stock}
    garments = [add(f"{show}/garments", **garment) for _ in range(200)]
    for name in cast:
        role = add(f"{show}/roles", name=name)
        for start in range(0, 200, 50):
            add(f"{show}/outfits", role_id=role, scene=name, garment_ids=garments[start:][:50])

    revival = f"/productions/{add(f'{show}/revival', name='revival', cast=cast)}"
    assert check_plan(revival, singers) == 200

    # Anyone could have any piece altered, so the stock goes to the first 30 sizes.
    sizes = list(dict.fromkeys(singers[singer]["foot"] for singer in ids))
    pieces = next(items(f"{revival}/garments"))["pieces"]
    remade = [piece["fit"][-1]["size"] for piece in pieces if piece["work"] == "remake"]
    assert remade == sizes[30:] != []

    check_sewing(revival, cast, 10)
    again = f"/productions/{add(f'{revival}/revival', name='again', cast=cast)}"
    assert call("GET", f"{again}/work")["items"] == []


run(rivals)
