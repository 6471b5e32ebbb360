#!/usr/bin/env python3
"""Reads the built program's posters as SVG, and holds them against their accounts.

It shares no code with the program, and ends with a very crowded house.
"""
from helpers import bill_checks, cutaway_checks, page_checks
from helpers.accounts import bedlam, hand_kept, nightly, odd_house
from helpers.model import Model
from helpers.program import toast
from helpers.svg import STAR, SVG, Poster


def check_page(poster, model):
    page_checks.check_lettering(poster.root, poster.labels)
    page_checks.check_frame(poster.root, poster.labels)
    page_checks.check_layers(poster.root, poster.house)
    if len(model.log) <= 250:  # It takes quadratic time.
        page_checks.check_contrast(poster.root, poster.labels)


def check_bill(poster, model):
    """Returns the ways, and each entry's origin and route, as the bill gives them."""
    bill_checks.check_acts(poster, model.log)
    ways = bill_checks.check_discoveries(poster, model)
    origins, routes = bill_checks.check_running_order(poster, model, ways)
    bill_checks.check_boasts(poster, model, origins)
    bill_checks.check_numbering(poster, model.log, routes)
    assert any("Smell Spreads" in text for text in poster.texts("patter")) == model.spreads
    return ways, origins, routes


def check_cutaway(poster, model, ways, origins, routes):
    house = poster.house
    hoops, doorways = cutaway_checks.check_hoops(house, model.log), cutaway_checks.check_doorways(house, ways)
    cutaway_checks.check_smoke(house, hoops, origins, routes, doorways)
    visited = {room for _, _, room in model.log} | {room for route in routes for room, _ in route or []}
    cutaway_checks.check_haze(house, visited - {STAR} if model.spreads else set())
    cutaway_checks.check_vents(house)
    cutaway_checks.check_witnesses(poster, model.log)


def check_star_or_regrets(poster, is_innocent):
    assert ("THE STAR IS ABSENT" in poster.texts("patter")) == is_innocent
    chairs = [use for use in poster.root.iter(SVG + "use") if use.get("href") == "#chair_and_plate"]
    assert len(chairs) == (0 if is_innocent else 1)
    assert (STAR in poster.house.rooms) != is_innocent
    if not is_innocent:
        cutaway_checks.check_star(poster)


def check(account, spreads=False):
    """Checks the account's poster, and says whether the known doors explain its log."""
    svg = toast("-", *["--spread"] * spreads, account=account).stdout
    assert len(svg) < 30_000_000, "too large for a viewer to open"
    poster, model = Poster(svg), Model(account, spreads)
    check_page(poster, model)
    ways, origins, routes = check_bill(poster, model)
    check_cutaway(poster, model, ways, origins, routes)
    is_innocent = all(way.kind == "door" for way in ways)
    check_star_or_regrets(poster, is_innocent)
    return is_innocent


def invented(*options):
    return toast(*options, "--as", "account").stdout


for seed in [*range(20), 147]:
    for spreads in (False, True):
        assert not check(invented("--seed", seed), spreads)
        assert check(invented("--seed", seed, "--innocent"), spreads)
for seed in range(100):
    for account in (odd_house(seed), hand_kept(odd_house(seed), share=0.5 if seed % 3 else 1)):
        assert check(account) <= check(account, spreads=True), "an innocent log must stay so"
assert not check(invented("--seed", 1, "--rooms", 200))
assert check(nightly(6, 3650))
assert not check(bedlam(3, 1000))
assert not check(bedlam(500, 5000))
assert not check(bedlam(500, 5000, slowest=2), spreads=True)  # It's all one performance.
