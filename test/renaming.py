#!/usr/bin/env python3
"""Joins two scenes in which a chorus wears every garment, so that each is planned again."""
from harness import Chorus, call, items, run


def scene_name(role, number):
    """The first role has scenes of its own, so its singers share pieces with another's."""
    return f"Act {number}" if role == "role 0" else f"Atc {number}"


def renaming(_, lengths):
    chorus = Chorus(lengths, scene_name)
    revival = chorus.path

    def rename(old, new):
        outfits = list(items(f"{revival}/outfits"))
        call("POST", f"{revival}/scenes/rename", {"from": old, "to": new}, 204)
        wanted = [one | {"scene": new} if one["scene"] == old else one for one in outfits]
        assert list(items(f"{revival}/outfits")) == wanted

    before = list(items(f"{revival}/garments"))
    rename("Atc 0", "act 0")
    assert list(items(f"{revival}/garments")) == before

    rename("act 0", "Act 0")
    chorus.check_plan()


run(renaming)
