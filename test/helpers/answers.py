"""Checks the program's answers with exact arithmetic."""
from helpers.geometry import double_area, edges


def check_shared_edges(answer):
    owners = {(tuple(a), tuple(b)): at for at, piece in enumerate(answer["pieces"]) for a, b in edges(piece["corners"])}
    shared = [
        {"pieces": [left, right], "from": list(a), "to": list(b)}
        for (a, b), left in owners.items()
        if left < (right := owners.get((b, a), -1))
    ]
    assert answer["shared_edges"] == sorted(shared, key=lambda edge: (edge["pieces"], edge["from"]))


def check_areas(polygons, answer):
    areas = [0] * len(polygons)
    for piece in answer["pieces"]:
        areas[piece["polygon"]] += double_area(piece["corners"])
    assert areas == [abs(double_area(outline)) - sum(abs(double_area(hole)) for hole in holes) for outline, *holes in polygons]


def check_polygon(rings, answer):
    """For one polygon whose rings don't touch, cut with no options."""
    assert all(piece["polygon"] == 0 for piece in answer["pieces"])
    check_areas([rings], answer)
    check_shared_edges(answer)

    pieces = [piece["corners"] for piece in answer["pieces"]]
    assert {tuple(p) for piece in pieces for p in piece} == {tuple(p) for ring in rings for p in ring}
    for piece in pieces:
        assert len(piece) <= 8 and double_area(piece) > 0
        for (ax, ay), (bx, by) in edges(piece):
            assert all((bx - ax) * (y - ay) >= (by - ay) * (x - ax) for x, y in piece)

    # Each shared edge but one for each hole separates two parts.
    assert len(answer["shared_edges"]) == len(pieces) - 1 + len(rings) - 1


def check_map(polygons, zone_count, answer):
    check_areas(polygons, answer)
    check_shared_edges(answer)

    zones = [piece["zone"] for piece in answer["pieces"]]
    assert list(dict.fromkeys(zones)) == list(range(zone_count))
    assert all(zones[edge["pieces"][0]] == zones[edge["pieces"][1]] for edge in answer["shared_edges"])
