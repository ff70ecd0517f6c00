"""Prints made-up readings from a tidal sound: make_readings.py [DAYS [SECONDS_APART]]"""
import math
import random
import sys
from datetime import datetime, timedelta

STEADY_EAST, STEADY_NORTH = 0.13, -0.08

# Hours, greatest speed, least speed (negative if anticlockwise), bearing, and phase in degrees.
RHYTHMS = [
    (12.4206012, 1.75, 0.34, 58, 40),  # M2
    (12.0, 0.58, 0.14, 63, 75),  # S2
    (12.65834751, 0.30, 0.06, 54, 10),  # N2
    (23.93447213, 0.16, -0.08, 95, 200),  # K1
    (25.81933871, 0.12, -0.04, 20, 130),  # O1
    (6.210300601, 0.14, 0.05, 125, 80),  # M4
    (6.103339275, 0.06, -0.03, 110, 115),  # MS4
    (4.140200401, 0.04, 0.01, 70, 300),  # M6
]

days = int(sys.argv[1]) if len(sys.argv) > 1 else 30
step = int(sys.argv[2]) if len(sys.argv) > 2 else 600
noise = random.Random(1)

print("time,speed,direction")
for seconds in range(0, days * 86400 + 1, step):
    east, north = noise.gauss(STEADY_EAST, 0.05), noise.gauss(STEADY_NORTH, 0.05)
    for hours, major, minor, bearing, phase in RHYTHMS:
        angle = math.tau * seconds / 3600 / hours - math.radians(phase)
        ahead, right = major * math.cos(angle), minor * math.sin(angle)
        sine, cosine = math.sin(math.radians(bearing)), math.cos(math.radians(bearing))
        east += ahead * sine + right * cosine
        north += ahead * cosine - right * sine
    time = datetime(2026, 3, 1) + timedelta(seconds=seconds)
    direction = math.degrees(math.atan2(east, north)) % 360
    print(f"{time.isoformat()}Z,{math.hypot(east, north):.3f},{direction:.1f}")
