#!/usr/bin/env python3
"""Revives 200 garments of 30 pieces, which 50 singers compete for, though they're never together.

Then it revives them again with the same cast, and nothing may be sewn.
"""
from harness import add, call, check_plan, check_sewing, fit, items, revive_crowd, run


def rivals(singers, lengths):
    ids = list(singers)[:50]
    stock = [fit(301 + number, 200) for number in range(30)]
    revival, cast = revive_crowd(ids, 5, 200, stock, lengths, lambda role: [role])
    assert check_plan(revival, singers) == 200

    # Anyone could have any piece altered, so the stock goes to the first 30 sizes.
    sizes = list(dict.fromkeys(singers[singer]["foot"] for singer in ids))
    pieces = next(items(f"{revival}/garments"))["pieces"]
    remade = [piece["fit"][-1]["size"] for piece in pieces if piece["work"] == "remake"]
    assert remade == sizes[30:] != []

    check_sewing(revival, cast, 10)
    again = f"/productions/{add(f'{revival}/revival', name='again', cast=cast)}"
    assert call("GET", f"{again}/work")["items"] == []


run(rivals)
