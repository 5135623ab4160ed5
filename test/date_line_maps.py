#!/usr/bin/env python3
"""Checks maps that are unlike the example's: a tall view across the date line and far from the
equator, with three seasons, whirls that turn both ways, and another reach and calm."""
from cmath import phase
from math import cos, degrees, sin

from checks import check_run
from inputs import feature, harbor, write_coast
from model import View

# Each gives north + east * 1j in knots, where x is across the view and y is up it.
SEASONS = {
    "Eddies": lambda x, y: 14 * complex(cos(x) * sin(y), -sin(x) * cos(y)),
    "Gales": lambda x, y: complex(9 * sin(x), 22 + 9 * cos(y)),
    "Trades": lambda x, y: complex(8 + 2 * sin(y), -7 + 3 * cos(x)),
}

rows = []
for name, wind_at in SEASONS.items():
    for lat in range(-50, -19, 3):
        for lon in range(165, 193, 3):
            wind = wind_at((lon - 164) / 4.6, (lat + 51) / 5)
            bearing = degrees(phase(-wind)) % 360
            rows.append(f"{name},{lat},{(lon + 180) % 360 - 180},{bearing:.1f},{abs(wind):.1f}")

island = [[-178, -40], [-170, -41], [-173, -30], [-178, -40]]
lake = [[-175, -38], [-172, -38], [-173, -35], [-175, -38]]
write_coast(
    feature("Polygon", [island, lake], name="Tonga"),
    feature("LineString", [[167, -46], [174, -41], [178, -38]], name="Tonga"),
    harbor("Tonga", -175.2, -21.1),
)

check_run(
    rows,
    View(160, -53, 197, -15),
    options="--reach 450 --calm 5.5 --compare Trades --compare Eddies",
    reach_km=450,
    calm_knots=5.5,
    pair=("Trades", "Eddies"),
    whirls={"Eddies": 4},
)
